// Which puzzle is open, and the saved journal. The puzzle is in the address, so it can be shared.
import router
import storage
import widgets/toasts
import ../rules/commission { Commission }
import ../rules/game { Move }
import ../rules/journal { Journal, Monument }
import ../rules/puzzle { ChainNumber, Puzzle, chains_per_commission }
import ../rules/sketch { Sketch }
import ./play

// Its one weight is off center, so it can't be found by symmetry.
const first_puzzle = Puzzle { commission: :gate, number: 4 }

live saved = storage.slot("journal", Journal {})
pub live journal = @saved.value

// The slot sets the old text aside at its next save. If the damage comes while the page is open,
// the slot keeps the journal that it has, so nothing is lost.
task warn_of_an_unreadable_save {
  if not @saved.is_unreadable { return }
  notice = "Your saved games and arches couldn’t be read, so the page is starting afresh."
  toasts.show(notice, kind: :warning, duration: 0s)
}

var resumed = @journal.attempts.last()?.puzzle else first_puzzle
pub live puzzle = puzzle_in_address() else @resumed
pub live attempt = @journal.attempt_at(@puzzle)

fn puzzle_in_address() -> Puzzle? {
  commission = try Commission.from_name(try router.query("arch"))
  number = try (try router.query("chain")).to_int()
  Puzzle { commission, number: try ChainNumber.of(number) }
}

fn address_of(wanted: Puzzle) -> Href { "?arch={wanted.commission.name}&chain={wanted.number}" }

task show_puzzle_in_address {
  if puzzle_in_address() is none { router.replace(address_of(@resumed)) }
}

// Back, Forward and a link open a game too. A link to a new chain isn't noted until it's played, so
// a look at a friend's doesn't take the place of the player's own.
task note_each_return {
  restart on @puzzle

  if @journal.has(@puzzle) { note_opening(@puzzle) }
}

fn note_opening(opened: Puzzle) { @saved.change(it => it.make_latest(opened)) }

fn open(wanted: Puzzle) {
  note_opening(wanted)
  router.push(address_of(wanted))
}

// Goes back to the chain that was last played for a commission, if there is one.
pub fn open_commission(commission: Commission) {
  if commission == @puzzle.commission { return }
  if @journal.latest_for(commission) is some(latest) {
    open(latest)
  } else {
    open_new_chain(commission)
  }
}

// The smallest commissions have fewer chains than numbers, so a new number alone isn't enough.
// Other hooks make sure of another chain, without a look at the one that's hidden.
pub fn open_new_chain(commission: Commission) {
  loop {
    candidate = Puzzle { commission, number: 1 + Random.below(chains_per_commission) }
    if not @journal.has(candidate) and not candidate.looks_like(@puzzle) { return open(candidate) }
  }
}

pub fn save_move(move: Move) {
  current = @puzzle
  @saved.change(it => it.amend(current, entry => entry.moves.push(move)))
}

pub fn save_sketch(sketch: Sketch) {
  current = @puzzle
  @saved.change(it => it.amend(current, entry => entry.sketch = sketch))
}

pub fn save_monument(stars: Int, has_seal: Bool) {
  monument = Monument { puzzle: @puzzle, stars, has_seal }
  @saved.change(it => it.build(monument))
}

// Only a replay can tell whether an old win has earned a seal, so each game is asked as it's
// opened. That's all that this file needs play.stet for.
task bring_each_seal_to_the_gallery {
  restart on @puzzle

  (current, opened) = (@puzzle, play.game)
  if not opened.is_solved or not play.has_seal { return }
  stars = opened.stars()
  @saved.change(it => it.add_late_seal(current, stars))
}
