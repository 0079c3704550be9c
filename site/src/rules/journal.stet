// What's kept between visits. A chain is never saved, since its puzzle always gives the same one.
import json { Json }
import ./chain { Chain }
import ./commission { Commission }
import ./game { Move }
import ./puzzle { Puzzle }
import ./sketch { Sketch }

const attempts_kept = 100

pub data Attempt { puzzle: Puzzle, moves: List<Move> = [], sketch: Sketch = Sketch {} }

pub data Monument {
  puzzle: Puzzle,
  stars: Int,
  has_seal: Bool = false,
  // The later win whose place this one took. Only `add_late_seal` sets or reads it.
  displaced: Puzzle? = none,
}

// Whether it has anything of the player's, and hasn't just been opened.
fn Attempt.is_begun(self) -> Bool { self != Attempt { puzzle: @puzzle } }

// A monument is saved only for a game that's been won, so its chain is no secret.
pub fn Monument.arch(self) -> Chain { @puzzle.chain() }

// The attempt that was opened or changed most recently is last. There's at most one monument for
// each commission, which is the best arch that's been built for it.
pub data Journal { attempts: List<Attempt> = [], monuments: List<Monument> = [] }
Journal is Json

pub fn Journal.has(self, puzzle: Puzzle) -> Bool {
  @attempts.any(attempt => attempt.puzzle == puzzle)
}

pub fn Journal.attempt_at(self, puzzle: Puzzle) -> Attempt {
  @attempts.last_where(attempt => attempt.puzzle == puzzle) else Attempt { puzzle }
}

// Changes a game, or adds it if it's new, and moves it to the end.
pub fn Journal.amend(edit self, puzzle: Puzzle, change: fn(edit Attempt)) {
  // No other game is changed or forgotten, except to make room for 100 that have been begun.
  claim every other in old @attempts {
    if other.puzzle != puzzle and other.is_begun() {
      @attempts.has(other) or @attempts.count(kept => kept.is_begun()) >= 100
    }
  }

  // An arch and its seal outlast their game.
  claim @monuments == old @monuments

  var attempt = @attempt_at(puzzle)
  change(edit attempt)
  @attempts.retain(other => other.puzzle != puzzle)

  // A chain that was only opened is kept just while it's the latest for its commission.
  @attempts.retain(other => other.is_begun() or other.puzzle.commission != puzzle.commission)
  @attempts.push(attempt)
  if @attempts.count(kept => kept.is_begun()) > attempts_kept {
    oldest = @attempts.find_where(kept => kept.is_begun()) else panic("some were just counted")
    _ = @attempts.remove(oldest)
  }
}

// Moves a game to the end without changing it. It's then the one that its commission and the next
// visit return to, and the last to be forgotten.
pub fn Journal.make_latest(edit self, puzzle: Puzzle) {
  @amend(puzzle, _ => {})
}

pub fn Journal.latest_for(self, commission: Commission) -> Puzzle? {
  @attempts.last_where(attempt => attempt.puzzle.commission == commission)?.puzzle
}

pub fn Journal.monument_for(self, commission: Commission) -> Monument? {
  @monuments.first_where(monument => monument.puzzle.commission == commission)
}

fn Monument.outranks(self, other: Monument) -> Bool {
  claim result
    == (@stars > other.stars or (@stars == other.stars and @has_seal and not other.has_seal))

  (@stars, @has_seal) > (other.stars, other.has_seal)
}

pub fn Journal.build(edit self, monument: Monument) {
  // The new arch takes its commission's place, unless the one that's there outranks it.
  claim if (old self).monument_for(monument.puzzle.commission) is some(best)
      and best.outranks(monument) {
    identical(self, old self)
  } else {
    @monument_for(monument.puzzle.commission) == monument
  }

  // Winning loses no game, and no other commission loses its arch.
  claim @attempts == old @attempts
  claim every other in old @monuments {
    other.puzzle.commission == monument.puzzle.commission or @monuments.has(other)
  }

  commission = monument.puzzle.commission
  if @monument_for(commission) is some(best) and best.outranks(monument) { return }
  @monuments.retain(other => other.puzzle.commission != commission)
  @monuments.push(monument)
}

// A game that was won before there were seals gets its seal late, when it's next opened. Of two
// sealed wins the gallery should show the later, but opening isn't winning, and saves have no
// dates. The one clue is that an arch with no seal is the latest of the wins that had as many
// stars.
pub fn Journal.add_late_seal(edit self, puzzle: Puzzle, stars: Int) {
  claim @attempts == old @attempts

  sealed = Monument { puzzle, stars, has_seal: true }
  match @monument_for(puzzle.commission) {
    // A seal keeps its place, unless it took that from this very game, which was won later.
    some(shown) if shown.has_seal => if shown.displaced == puzzle { @build(sealed) }

    // This seal beats a later win that has none so far. That one is noted, in case it gets one.
    some(shown) if shown.puzzle != puzzle => @build(Monument { ..sealed, displaced: shown.puzzle })

    // The gallery has this game's own arch, which gains the seal, or else it has none.
    else => @build(sealed)
  }
}
