// What the player has chalked on the curtain and hung in front of it. Unlike a reading, any of it
// can be undone.
import ./chain { Kilograms }
import ./commission { Commission }
import ./line { Corner, Line }
import ./survey { Point }

pub data Guess { key position: Int, weight: Kilograms }

// The guesses are in order from left to right, with at most one at a position.
pub data Sketch { lines: List<Line> = [], guesses: List<Guess> = [] }

// Returns false if the line is already there, even through other points.
pub fn Sketch.rule(edit self, line: Line) -> ignorable Bool {
  if @has_line(line) { return false }
  @lines.push(line)
  true
}

pub fn Sketch.has_line(self, line: Line) -> Bool { @lines.any(drawn => drawn.lies_along(line)) }

pub fn Sketch.erase(edit self, line: Line) { @lines.retain(drawn => drawn != line) }

// Replaces whatever hung at the position. A weight of 0 just takes that off.
pub fn Sketch.hang(edit self, position: Int, weight: Kilograms) {
  claim @weight_at(position) == weight
  claim every guess: Guess {
    if guess.position != position { @guesses.has(guess) == (old @guesses).has(guess) }
  }

  @guesses.retain(guess => guess.position != position)
  if weight > 0 { @guesses.push(Guess { position, weight }) }
  @guesses.sort_by(guess => guess.position)
}

pub fn Sketch.weight_at(self, position: Int) -> Kilograms {
  claim @guesses.has(Guess { position, weight: result })
    or (result == 0 and every guess in @guesses { guess.position != position })

  @guesses.first_where(guess => guess.position == position)?.weight else 0
}

// The guesses as an answer, which has a weight for each position.
pub fn Sketch.answer(self, commission: Commission) -> List<Kilograms> {
  claim result.size == commission.span + 1
    and every at, weight in result { weight == @weight_at(at) }

  List.filled_by(commission.span + 1, position => @weight_at(position))
}

// The slopes of the lines through a point, lowest first. One that isn't whole is left out.
pub fn Sketch.slopes_through(self, point: Point) -> List<Int> {
  claim every slope: Int {
    result.has(slope) == any line in @lines { line.has(point) and line.whole_slope() == slope }
  }

  claim every i in 1..result.size { result[i - 1] <= result[i] }

  @lines.filter(line => line.has(point)).filter_map(line => line.whole_slope()).sorted()
}

// The corners that the lines make on the curtain. Nothing says that the chain goes through them.
pub fn Sketch.corners(self, commission: Commission) -> List<Corner> {
  // Each is where two of the player's own lines meet, and has their slopes.
  claim every corner in result {
    any a in @lines {
      any b in @lines { corner.joins(a, b) }
    }
  }

  // Each is on the curtain, and none on the curtain is missed.
  claim every corner in result {
    0 < corner.point.position < commission.span and 0 <= corner.point.height <= commission.ceiling()
  }

  claim every i, line in @lines { has_crossings(result, line, @lines[..i], commission) }

  var corners = List<Corner>()
  for i, line in @lines {
    for j, earlier in @lines[..i] {
      invariant every done in 0..i {
        has_crossings(corners, @lines[done], @lines[..done], commission)
      }

      invariant has_crossings(corners, line, @lines[..j], commission)

      corner = line.corner_with(earlier) else continue
      if corner.is_on_curtain(commission) { corners.push(corner) }
    }
  }

  corners
}

// There's a corner wherever the line crosses one of the others at a whole position on the curtain.
spec fn has_crossings(
  corners: [Corner],
  line: Line,
  others: [Line],
  commission: Commission,
) -> Bool {
  every other in others {
    if cross_on_curtain(line, other, commission) {
      any corner in corners { corner.joins(line, other) }
    }
  }
}

spec fn cross_on_curtain(a: Line, b: Line, commission: Commission) -> Bool {
  a.crosses(b) and any at in 1..commission.span {
    a.level_at(at) == b.level_at(at) and 0 <= a.level_at(at) <= commission.ceiling()
  }
}
