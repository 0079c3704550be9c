// The notebook lists all that's on the curtain, so the game can be played without pointing at it.
import icons { Icon }
import ../rules/snap { grid_point }
import ../rules/survey { Point }
import ../state/hanging
import ../state/looking_back
import ../state/moves
import ../state/play
import ../state/plumb_line
import ../state/progress
import ../state/ruling
import ../state/sketching
import ./look_back { StepList }
import ./score { Score }
import ./wording { slope_text }

pub view Notebook() {
  <aside class="notebook light" aria-label="Notebook">
    <header>
      <h2>"The {play.commission.title}"</h2>
      <p>
        "Chain {progress.puzzle.number} · {play.commission.weight_count.with_noun("weight", "weights")}"
      </p>
    </header>
    <Score game={play.game}/>
    <button class="primary" disabled={not moves.can_name} on.click={name_weights()}>
      if play.game.is_solved { "The arch stands" } else { "Name the weights" }
    </button>
    if looking_back.is_on {
      <section><h3>"Readings" <small>"Chains still possible"</small></h3><StepList/></section>
    } else {
      <Heights/>
    }
    <Lines/>
    <Weights/>
  </aside>
}

// On a phone the notebook is under the stage, which is where the verdict shows.
fn name_weights() {
  moves.name_weights()
  Window.scroll_into_view("workshop")
}

view Heights() {
  // A few lines make many corners, so only the diamonds at the plumb line are listed.
  live diamonds = sketching.corners.diamonds.map(corner => corner.point)
  live diamonds_here = Set.of(@diamonds.filter(point => point.position == plumb_line.position))

  <section tabindex="-1">
    <h3>"Heights" <small>"Pick two to rule a line"</small></h3>
    <ul class="heights">
      for point in play.survey.points() key point.position {
        <li>
          <PointButton point={point} kind="Position">
            <small>"at {point.position} "</small>
          </PointButton>
        </li>
      }
    </ul>
    <div class="other-points">
      <TypedPoint key={progress.puzzle}/>
      for point in @diamonds_here key point {
        <PointButton point={point} kind="Corner at"><Icon name={icons.diamond}/></PointButton>
      }
    </div>
  </section>
}

view PointButton(point: Point, kind: Str, children: view()) {
  <button
    class="plain entry"
    aria-label="{kind} {point.position}, {point.height} cm"
    aria-pressed={ruling.line_start == point}
    disabled={play.game.is_solved}
    on.click={ruling.pick(point)}
  >
    children()
    <b>{point.height}</b>
  </button>
}

// This does for the keyboard what dragging a line to a bare place does for a pointer.
view TypedPoint() {
  var position: Int? = none
  var height: Int? = none
  live point = if @position is some(position) and @height is some(height) {
    grid_point(position, height, play.commission)
  } else {
    none
  }

  <form on.submit={if @point is some(point) { ruling.pick(point) }}>
    <small>"at"</small>
    <input inputmode="numeric" aria-label="Position of another point" value={edit @position}/>
    <input inputmode="numeric" aria-label="Its height in cm" value={edit @height}/>
    <small>"cm"</small>
    <button class="plain entry" disabled={@point is none or play.game.is_solved}>"Pick"</button>
  </form>
}

view Lines() {
  <section tabindex="-1">
    <h3>"Lines" <small>"Slopes in cm a step"</small></h3>
    if sketching.sketch.lines.is_empty() {
      <p class="blank">"Drag from one brass pin to another."</p>
    }
    <ul class="lines">
      for line in sketching.sketch.lines key line {
        <li>
          <button
            class="plain entry"
            aria-label="Erase the {slope_text(line)} line through {line.left.position} and {line.right.position}"
            disabled={play.game.is_solved}
            on.click={ruling.erase(line)}
          >
            <b>{slope_text(line)}</b>
            <Icon name={icons.x}/>
          </button>
        </li>
      }
    </ul>
  </section>
}

view Weights() {
  <section tabindex="-1">
    <h3>
      "Weights"
      <small>"{sketching.sketch.guesses.size} of {play.commission.weight_count} hung"</small>
    </h3>
    if sketching.sketch.guesses.is_empty() {
      <p class="blank">"Each kilogram adds 1 to the slope."</p>
    }
    <ul class="weights">
      for guess in sketching.sketch.guesses {
        <li>
          <button
            class="plain entry"
            aria-label="Take off the {guess.weight} kg at {guess.position}"
            disabled={play.game.is_solved}
            on.click={hanging.hang(guess.position, 0)}
          >
            <span><b>"{guess.weight} kg"</b> <small>" at {guess.position}"</small></span>
            <Icon name={icons.x}/>
          </button>
        </li>
      }
    </ul>
  </section>
}
