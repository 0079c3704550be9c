// Brass weights, and the cord that the player's own hang from.
import ../drawing/projection { Projection, floor_y, polyline }
import ../rules/cord { Cord }
import ../rules/corners { Corners }
import ../rules/sketch { Sketch }
import ../rules/survey { Survey }
import ../state/carrying

// It hangs from the origin, and is drawn larger the heavier it is.
pub view Weight(kilograms: Int) {
  <g class="weight" transform="scale({scale_of(kilograms)})">
    <path class="hanger" d="M 0 0 V 10 a 4 4 0 1 0 0.1 0"/>
    <path
      class="body"
      d="M -9 17 H 9 q 2 0 2.5 2 L 15 42 H -15 L -11.5 19 q 0.5 -2 2.5 -2 Z"
      fill="url(#brass)"
    />
    <text y="37">{kilograms}</text>
  </g>
}

fn scale_of(kilograms: Int) -> F64 { 0.85 + 0.05 * F64(kilograms) }

pub view CarriedWeight() {
  if carrying.carry is some(held) and held.place is some(place) {
    <svg
      class="carried"
      viewBox="-22 0 44 56"
      aria-hidden="true"
      style.left="{place.x}px"
      style.top="{place.y}px"
    >
      <Weight kilograms={held.weight}/>
    </svg>
  }
}

pub view Guesses(
  projection: Projection,
  survey: Survey,
  sketch: Sketch,
  corners: Corners,
  cord: Cord?,
) {
  if cord is some(strung) {
    <TrialCord projection={projection} survey={survey} cord={strung}/>
  }
  for guess in sketch.guesses {
    height = hanging_height(guess.position, survey, corners, cord)
    y = min(projection.exact_y(height), floor_y - 44.0 * scale_of(guess.weight))

    <g
      class="guess"
      class.held={carrying.carry?.origin == guess.position}
      transform="translate({projection.x(guess.position)})"
      on.pointerdown={carrying.pick_up(event, guess.weight, guess.position)}
      on.pointermove={carrying.move(event)}
      on.pointerup={carrying.drop(event)}
      on.pointercancel={carrying.put_back()}
    >
      <g class="hoist" style.translate="0 {y}px"><Weight kilograms={guess.weight}/></g>
    </g>
  }
}

// Until the cord is strung, a weight hangs from a diamond or a pin, or else stands on the floor.
fn hanging_height(position: Int, survey: Survey, corners: Corners, cord: Cord?) -> F64 {
  if cord is some(strung) { return strung.height_at(position) }
  if corners.highest_diamond_at(position) is some(corner) { return F64(corner.point.height) }
  F64(survey.point_at(position)?.height else 0)
}

view TrialCord(projection: Projection, survey: Survey, cord: Cord) {
  live places = projection.places_along(cord)

  <polyline
    class="cord"
    class.fits={cord.fits(survey)}
    points={polyline(@places)}
    clip-path="url(#cloth)"
  />
  for missed in cord.misses(survey) key missed.position {
    <path
      class="miss"
      d="M {projection.place(missed).text()} L {@places[missed.position].text()}"
      clip-path="url(#cloth)"
    />
  }
}
