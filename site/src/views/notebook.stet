// The notebook lists all that's on the curtain, so the game can be played without pointing at it.
import icons { Icon }
import ../state/play
import ../state/progress
import ./score { Score }
import ./wording { slope_text }

pub view Notebook() {
  <aside class="notebook light" aria-label="Notebook">
    <header>
      <h2>"The {play.commission.title}"</h2>
      <p>
        "Chain {progress.puzzle.number} · {play.commission.weight_count.with_noun("weight", "weights")}"
      </p>
    </header>
    <Score game={play.game}/>
    <button class="primary" disabled={not play.can_name} on.click={name_weights()}>
      if play.game.is_solved { "The arch stands" } else { "Name the weights" }
    </button>
    <Heights/>
    <Lines/>
    <Weights/>
  </aside>
}

// On a phone the notebook is under the stage, which is where the verdict shows.
fn name_weights() {
  play.name_weights()
  Window.scroll_into_view("workshop")
}

view Heights() {
  <section>
    <h3>"Heights" <small>"Pick two to rule a line"</small></h3>
    <ul class="heights">
      for point in play.survey.points() key point.position {
        <li>
          <button
            class="plain entry"
            aria-label="Position {point.position}, {point.height} cm"
            aria-pressed={play.line_start == point}
            disabled={play.game.is_solved}
            on.click={play.pick(point)}
          >
            <small>"at {point.position} "</small>
            <b>{point.height}</b>
          </button>
        </li>
      }
    </ul>
  </section>
}

view Lines() {
  <section tabindex="-1">
    <h3>"Lines" <small>"Slopes in cm a step"</small></h3>
    if play.sketch.lines.is_empty() { <p class="blank">"Drag from one brass pin to another."</p> }
    <ul class="lines">
      for line in play.sketch.lines key line {
        <li>
          <button
            class="plain entry"
            aria-label="Erase the {slope_text(line)} line through {line.left.position} and {line.right.position}"
            disabled={play.game.is_solved}
            on.click={play.erase(line)}
          >
            <b>{slope_text(line)}</b>
            <Icon name={icons.x}/>
          </button>
        </li>
      }
    </ul>
  </section>
}

view Weights() {
  <section tabindex="-1">
    <h3>
      "Weights" <small>"{play.sketch.guesses.size} of {play.commission.weight_count} hung"</small>
    </h3>
    if play.sketch.guesses.is_empty() { <p class="blank">"Each kilogram adds 1 to the slope."</p> }
    <ul class="weights">
      for guess in play.sketch.guesses {
        <li>
          <button
            class="plain entry"
            aria-label="Take off the {guess.weight} kg at {guess.position}"
            disabled={play.game.is_solved}
            on.click={play.hang(guess.position, 0)}
          >
            <span><b>"{guess.weight} kg"</b> <small>" at {guess.position}"</small></span>
            <Icon name={icons.x}/>
          </button>
        </li>
      }
    </ul>
  </section>
}
