// The controls under the stage, which all act at the plumb line.
import icons { Icon }
import ../state/play

pub view Bench() {
  <div class="bench">
    <div class="tools" role="group" aria-label="Plumb line">
      <button class="icon" aria-label="Move left" on.click={play.move_cursor(play.cursor - 1)}>
        <Icon name={icons.chevron_left}/>
      </button>
      <output>"Position " <b>{play.cursor}</b></output>
      <button class="icon" aria-label="Move right" on.click={play.move_cursor(play.cursor + 1)}>
        <Icon name={icons.chevron_right}/>
      </button>
      <button disabled={not play.can_lift(play.cursor)} on.click={play.lift_curtain(play.cursor)}>
        <Icon name={icons.eye}/>"Lift here"
      </button>
    </div>
  </div>
}
