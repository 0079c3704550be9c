// The stage, which is one drawing in several layers.
import ../drawing/projection { Projection, stage_height, stage_width }
import ../state/play
import ../state/pointer
import ./chalk { Construction, Preview }
import ./curtain { Curtain, Pins, Tassels }
import ./weights { Guesses }
import ./workshop { Backdrop, Posts, Valance }

pub view Stage() {
  live projection = Projection { commission: play.commission }

  <svg
    id="stage"
    viewBox="0 0 {stage_width} {stage_height}"
    role="img"
    aria-label="A curtain that hides a chain. The notebook lists all that's marked on it."
    on.pointerdown={pointer.press(event)}
    on.pointermove={pointer.move(event)}
    on.pointerup={pointer.release(event)}
    on.pointerleave={pointer.leave()}
    on.pointercancel={pointer.cancel()}
  >
    <Backdrop/>
    <Curtain projection={@projection} readings={play.survey.readings()}/>
    <Posts projection={@projection}/>
    <Tassels projection={@projection} survey={play.survey} cursor={play.cursor}/>
    <Construction projection={@projection} survey={play.survey} sketch={play.sketch}/>
    <Guesses projection={@projection} survey={play.survey} sketch={play.sketch} cord={play.cord}/>
    if play.line_start is some(start) {
      <Preview projection={@projection} start={start} aim={pointer.aim}/>
    }
    <Valance/>
    <Pins projection={@projection} points={play.survey.points()} cursor={play.cursor}/>
  </svg>
}
