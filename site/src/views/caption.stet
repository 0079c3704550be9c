// The line over the stage, which says how things stand.
import ../rules/line { Corner }
import ../rules/survey { Point }
import ../state/play
import ./wording { signed }

pub view Caption() {
  <div class="caption">
    <p role="status">{message()}</p>
  </div>
}

fn message() -> Text {
  if play.game.is_solved { return "You’ve named every weight." }
  if play.correction is some(position) {
    return "Not quite. The architect lifts the curtain at {position}, where your cord is furthest from the chain."
  }

  if play.line_start is not none { return "Choose a second point to rule the line through." }
  if play.cord is some(cord) { return about_cord(cord.misses(play.survey)) }
  weights = play.commission.weight_count.with_noun("weight", "weights")
  if play.sketch.guesses.size > play.commission.weight_count {
    return "This chain carries only {weights}, and you’ve hung {play.sketch.guesses.size}."
  }

  match play.sketch.highest_corner_at(play.commission, play.cursor) {
    some(corner) => about_corner(corner)
    none => "The chain behind this curtain carries {weights}. Pull tassels to read its height, and rule lines to find where it kinks."
  }
}

fn about_cord(misses: [Point]) -> Text {
  match misses {
    [] => "With these weights, your cord passes through every pin. Name them if you’re sure."
    [missed] => "With these weights, your cord misses the reading at {missed.position}."
    else => "With these weights, your cord misses {misses.size} of your readings."
  }
}

fn about_corner(corner: Corner) -> Text {
  "Two lines meet at {corner.point.position}, with slopes of {signed(corner.slope_in)} and "
    + "{signed(corner.slope_out)}. If the chain kinks here, the difference is its weight."
}
