// What the player has chalked on the curtain and hung in front of it. Unlike a reading, any of it
// can be undone.
import ./chain { Kilograms }
import ./commission { Commission }
import ./line { Corner, Line }

pub data Guess { key position: Int, weight: Kilograms }

// The guesses are in order from left to right, with at most one at a position.
pub data Sketch { lines: List<Line> = [], guesses: List<Guess> = [] }

// Returns false if the line is already there, even through other points.
pub fn Sketch.rule(edit self, line: Line) -> ignorable Bool {
  if @has_line(line) { return false }
  @lines.push(line)
  true
}

pub fn Sketch.has_line(self, line: Line) -> Bool { @lines.any(drawn => drawn.lies_along(line)) }

pub fn Sketch.erase(edit self, line: Line) { @lines.retain(drawn => drawn != line) }

// Replaces whatever hung at the position. A weight of 0 just takes that off.
pub fn Sketch.hang(edit self, position: Int, weight: Kilograms) {
  @guesses.retain(guess => guess.position != position)
  if weight > 0 { @guesses.push(Guess { position, weight }) }
  @guesses.sort_by(guess => guess.position)
}

pub fn Sketch.weight_at(self, position: Int) -> Kilograms {
  @guesses.first_where(guess => guess.position == position)?.weight else 0
}

// The guesses as an answer, which has a weight for each position.
pub fn Sketch.answer(self, commission: Commission) -> List<Kilograms> {
  List.filled_by(commission.span + 1, position => @weight_at(position))
}

// The corners that the lines make on the curtain. Nothing says that the chain goes through them.
pub fn Sketch.corners(self, commission: Commission) -> List<Corner> {
  var corners = List<Corner>()
  for i, line in @lines {
    for earlier in @lines[..i] {
      corner = line.corner_with(earlier) else continue
      is_on_curtain = commission.is_between_hooks(corner.point.position)
        and 0 <= corner.point.height <= commission.ceiling()
      if is_on_curtain { corners.push(corner) }
    }
  }

  corners
}

// A chain never goes below the line of any of its stretches, so the highest corner matters most.
pub fn Sketch.highest_corner_at(self, commission: Commission, position: Int) -> Corner? {
  here = @corners(commission).filter(corner => corner.point.position == position)
  here.max_by(corner => (corner.point.height, corner.weight()))
}
