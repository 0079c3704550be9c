// Pulsing rings round whatever the apprentice is talking about.
import ../drawing/projection { Place, Projection, floor_y }
import ../rules/apprentice { Advice }

pub view Beacons(projection: Projection, advice: Advice) {
  for i, place in places_of(advice, projection) key i {
    <g class="beacon" transform={place.translation()}><circle r="19"/></g>
  }
}

fn places_of(advice: Advice, projection: Projection) -> List<Place> {
  match advice {
    :lift(position, _) => [Place { x: projection.x(position), y: floor_y + 21.0 }]
    :rule(line) => [projection.place(line.left), projection.place(line.right)]
    :hang(kink) => [projection.place(kink.point)]
    :take_off(_) | :name => []
  }
}
