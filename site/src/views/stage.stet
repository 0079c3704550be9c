// The stage, which is one drawing in several layers.
import ../drawing/projection { Projection, stage_height, stage_width }
import ../state/aids
import ../state/hanging
import ../state/looking_back
import ../state/play
import ../state/plumb_line
import ../state/pointer
import ../state/ruling
import ../state/sketching
import ./beacons { Beacons }
import ./chalk { Construction, Preview, SlopeTags }
import ./curtain { Curtain, Pins, Tassels }
import ./finale { Finale }
import ./lantern { LanternSign, Shading }
import ./look_back { StepDrawing }
import ./weights { Guesses }
import ./workshop { Backdrop, Posts, Valance }

live projection = Projection { commission: play.commission }

live description = if looking_back.is_on {
  "The chain hangs uncurtained, with your lines. The notebook lists the readings so far."
} else if play.game.is_solved {
  "The chain has turned over, and become a stone arch with a pinnacle for each weight."
} else {
  "A curtain hides the chain. The notebook lists what’s marked on it."
}

pub view Stage() {
  <div class="proscenium">
    <Drawing/>
    <LanternSign census={aids.lantern} cursor={plumb_line.position}/>
  </div>
}

view Drawing() {
  <svg
    id="stage"
    viewBox="0 0 {stage_width} {stage_height}"
    role="img"
    aria-label={@description}
    class.solved={play.game.is_solved}
    on.pointerdown={pointer.press(event)}
    on.mousedown={pointer.ignore_repeated_pull(event)}
    on.pointermove={pointer.move(event)}
    on.pointerup={pointer.release(event)}
    on.pointerleave={pointer.leave()}
    on.pointercancel={pointer.cancel()}
  >
    <Backdrop/>
    <Posts projection={@projection}/>
    if play.game.revealed() is some(chain) {
      // The finale is only hidden, so that it isn't played again after each look back.
      <g class.offstage={looking_back.is_on}><Finale chain={chain}/></g>
      if looking_back.steps.last() is some(step) {
        <StepDrawing projection={@projection} chain={chain} step={step}/>
      }
    }
    <g class="drapes">
      if not looking_back.is_on { <MarkedCurtain/> }
    </g>
    <g class="valance"><Valance/></g>
  </svg>
}

view MarkedCurtain() {
  <Curtain projection={@projection} readings={play.survey.readings()}/>
  if aids.lantern is some(census) {
    <Shading projection={@projection} ranges={census.ranges()}/>
  }
  <Tassels projection={@projection} survey={play.survey} cursor={plumb_line.position}/>
  <Construction projection={@projection} sketch={sketching.sketch} corners={sketching.corners}/>
  <Guesses
    projection={@projection}
    survey={play.survey}
    sketch={sketching.sketch}
    corners={sketching.corners}
    cord={hanging.cord}
  />
  <SlopeTags projection={@projection} survey={play.survey} sketch={sketching.sketch}/>
  if ruling.line_start is some(start) {
    <Preview projection={@projection} start={start} aim={pointer.aim}/>
  }
  if aids.advice is some(advice) { <Beacons projection={@projection} advice={advice}/> }
  <Pins projection={@projection} points={play.survey.points()} cursor={plumb_line.position}/>
}
