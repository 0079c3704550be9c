// The line over the stage, which says how things stand.
import icons { Icon }
import ../rules/answer { Flaw }
import ../rules/apprentice { Advice }
import ../rules/chain { lightest }
import ../rules/corners { Cross }
import ../rules/game { Verdict }
import ../rules/sketch { Sketch }
import ../rules/survey { Point }
import ../state/aids
import ../state/hanging
import ../state/looking_back
import ../state/moves
import ../state/play
import ../state/plumb_line
import ../state/ruling
import ../state/sketching
import ./look_back { StepCaption }
import ./wording { joined_with_and, signed }

pub view Caption() {
  <div class="caption" tabindex="-1">
    <div class="words">
      <p role="status">
        if looking_back.steps.last() is some(step) {
          <StepCaption step={step}/>
        } else if play.verdict is some(verdict) {
          <Win verdict={verdict}/>
        } else {
          {message()}
        }
      </p>
    </div>
    if not play.game.is_solved { <PaidHelp/> }
  </div>
}

// Neither button moves when the other is pressed, so a double click can't buy both.
view PaidHelp() {
  <div class="paid-help">
    if aids.advice is none {
      <button class="ghost" on.click={aids.ask_for_hint()}>
        <Icon name={icons.lightbulb}/>"Hint (+1)"
      </button>
    }
    <button class="ghost" disabled={play.game.is_lantern_lit} on.click={aids.light_lantern()}>
      <Icon name={icons.flame}/>"Lantern (+1)"
    </button>
  </div>
}

view Win(verdict: Verdict) {
  match verdict {
    :proved => <b>"Proved: no other chain was possible."</b>
    :lucky(1) => <b>"Lucky: 1 other chain was possible."</b>
    :lucky(others) => <b>"Lucky: {others.with_commas()} other chains were possible."</b>
  }
  " You’ve named every weight. “As hangs the flexible line, so but inverted will stand the "
  "rigid arch.” (Robert Hooke)"
}

// There's room for one message. What the player has just done or asked for comes first. Then come
// the weights, which matter wherever the plumb line is, and so outrank the corner that it's at.
fn message() -> Text {
  about_latest_action() else about_weights() else about_plumb_line() else introduction()
}

fn about_latest_action() -> Text? {
  // A wrong answer has cost 2 and added a pin, which needs explaining. The lesson always has
  // advice, and would otherwise hide this for good.
  if moves.correction is some(position) {
    return "Not quite. The architect lifts the curtain at {position}, "
      + "where your cord is furthest from the chain."
  }

  // A line is waiting for its other end. That's soon over, and then any hint comes back.
  if ruling.line_start is not none { return "Choose a second point to rule the line through." }

  // A hint already takes the weights and the corners into account, and says what to do next.
  aids.advice.map(put_in_words)
}

fn about_weights() -> Text? {
  if hanging.cord is some(cord) { return about_cord(cord.misses(play.survey), hanging.flaw) }
  hung = sketching.sketch.guesses.size
  if hung <= play.commission.weight_count { return none }
  "This chain carries only {weights_carried()}, and you’ve hung {hung}."
}

// A diamond may be a kink and a cross can't be, so a diamond counts before even a higher cross.
fn about_plumb_line() -> Text? {
  if sketching.corners.highest_diamond_at(plumb_line.position) is some(corner) {
    return about_diamond(corner.point, sketching.sketch)
  }

  sketching.corners.highest_cross_at(plumb_line.position).map(about_cross)
}

fn introduction() -> Text {
  "The chain behind this curtain carries {weights_carried()}. Lift the curtain to read its height, "
    + "and rule lines to find where it kinks."
}

fn weights_carried() -> Text { play.commission.weight_count.with_noun("weight", "weights") }

fn about_cord(misses: [Point], flaw: Flaw?) -> Text {
  match misses {
    [] => if flaw is some(found) {
      "Your cord passes through every pin, but {about_flaw(found)}, so these weights can’t be named."
    } else {
      "With these weights, your cord passes through every pin. Name them if you’re sure."
    }
    [missed] => "With these weights, your cord misses the reading at {missed.position}."
    else => "With these weights, your cord misses {misses.size} of your readings."
  }
}

fn about_flaw(flaw: Flaw) -> Text {
  match flaw {
    :slopes_not_whole => "its slopes aren’t whole"
    :dips_below_floor => "it dips below 0 cm"
    :too_light => "no weight is under {lightest} kg"
  }
}

// A line may pass through a kink without lying along a stretch, so no two are singled out.
fn about_diamond(point: Point, sketch: Sketch) -> Text {
  slopes = sketch.slopes_through(point).map(signed)
  lines = if slopes.size == 2 { "Two lines" } else { "Lines" }
  "{lines} meet at {point.position}, with slopes of {joined_with_and(slopes)}. "
    + "If the chain runs in along one and out along another, their difference is its weight."
}

fn about_cross(cross: Cross) -> Text {
  "Two lines meet at {cross.point.position}, but the chain passes {cross.chain_passes.name} "
    + "the cross at {cross.point.height} cm."
}

fn put_in_words(advice: Advice) -> Text {
  match advice {
    :lift(position, :find_end_stretch) =>
      "The hidden chain runs straight from each hook to a weight. "
        + "Lift the curtain at tassel {position} to see its height."
    :lift(position, :test_crossing) =>
      "Two stretches’ lines cross near {position}, but the chain may cut that corner. "
        + "Lift the curtain at {position} to see."
    :lift(position, :measure_cut) =>
      "Two stretches’ lines cross at {position}, but the chain cuts that corner. "
        + "Lift the curtain at {position} to see by how much."
    :lift(position, :find_slope) =>
      "The chain cuts the corner, so there’s a stretch that you haven’t found. "
        + "Lift the curtain at {position} to get its slope."
    :rule(line) => "The chain must be straight from {line.left.position} to {line.right.position}. "
      + "Drag from one ringed pin to the other, to see where that stretch is heading."
    :hang(kink) => "At {kink.point.position} the slope goes from {signed(kink.slope_in)} to "
      + "{signed(kink.slope_out)}, and each kilogram adds 1. "
      + "So drag the {kink.weight()} kg weight from the tray to that corner."
    :take_off(position) => "The chain is straight at {position}, so take your weight off there."
    :name =>
      "Every kink is accounted for, and your cord passes through every pin. Name the weights."
  }
}
