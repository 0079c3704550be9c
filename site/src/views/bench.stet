// The controls under the stage, which all act at the plumb line.
import icons { Icon }
import ../rules/chain { Kilograms, heaviest, lightest }
import ../state/carrying
import ../state/hanging
import ../state/moves
import ../state/plumb_line
import ../state/sketching
import ./weights { Weight }

pub view Bench() {
  <div class="bench">
    <PlumbLineTools/>
    <Tray/>
    <div class="tools">
      <button
        class="icon ghost"
        aria-label="Undo"
        data-tip="Undo a line or a weight"
        disabled={not sketching.history.can_undo()}
        on.click={sketching.undo_change()}
      >
        <Icon name={icons.undo_2}/>
      </button>
      <button
        class="icon ghost"
        aria-label="Redo"
        data-tip="Redo"
        disabled={not sketching.history.can_redo()}
        on.click={sketching.redo_change()}
      >
        <Icon name={icons.redo_2}/>
      </button>
    </div>
  </div>
}

view PlumbLineTools() {
  <div class="tools" role="group" aria-label="Plumb line">
    <button class="icon" aria-label="Move left" on.click={plumb_line.move_by(-1)}>
      <Icon name={icons.chevron_left}/>
    </button>
    <output>"Position " <b>{plumb_line.position}</b></output>
    <button class="icon" aria-label="Move right" on.click={plumb_line.move_by(1)}>
      <Icon name={icons.chevron_right}/>
    </button>
    <button
      disabled={not moves.can_lift(plumb_line.position)}
      on.click={moves.lift_curtain(plumb_line.position)}
    >
      <Icon name={icons.eye}/>"Lift here"
    </button>
  </div>
}

view Tray() {
  <div class="tools tray" role="group" aria-label="Weights">
    <span class="muted">"Hang"</span>
    for weight in lightest..=heaviest { <TrayWeight weight={weight}/> }
  </div>
}

// Pressing the weight that already hangs at the plumb line takes it off.
view TrayWeight(weight: Kilograms) {
  live is_hung = sketching.sketch.weight_at(plumb_line.position) == weight

  fn toggle(event: PointerEvent) {
    if carrying.is_end_of_drag(event) { return }
    hanging.hang(plumb_line.position, if @is_hung { 0 } else { weight })
  }

  <button
    class="plain"
    aria-label="Hang {weight} kg"
    aria-pressed={@is_hung}
    on.click={toggle(event)}
    on.pointerdown={carrying.pick_up(event, weight, none)}
    on.pointermove={carrying.move(event)}
    on.pointerup={carrying.drop(event)}
    on.pointercancel={carrying.put_back()}
  >
    <svg viewBox="-21 8 42 49" aria-hidden="true"><Weight kilograms={weight}/></svg>
  </button>
}
