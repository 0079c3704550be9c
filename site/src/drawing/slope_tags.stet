// Finds room on each construction line for the tag that gives its slope.
import ../rules/line { Line }
import ../rules/survey { Point }
import ./projection { Place, Projection, floor_y, left_x, right_x }

// A tag that's this far from everything else is as good as one that's further.
const enough_room = 56.0

// Returns a place on each line, as near to where it was ruled as is clear of the pins and tags.
pub fn place_tags(lines: [Line], pins: [Point], projection: Projection) -> List<Place> {
  var taken = pins.map(pin => projection.place(pin))
  for line in lines {
    middle = projection.place(line.left).toward(projection.place(line.right), 0.5)
    best = places_along(line, projection)
      .max_by(place => (room_at(place, taken), -place.distance_to(middle)))
    taken.push(best else middle)
  }

  taken[pins.size..]
}

fn places_along(line: Line, projection: Projection) -> List<Place> {
  (start, end) = projection.ends_of(line)
  top_y = projection.y(projection.commission.ceiling())
  List
    .filled_by(100, i => start.toward(end, F64(i) / 100.0))
    .filter(place => left_x + 40.0 < place.x < right_x - 40.0 and top_y <= place.y < floor_y - 20.0)
}

fn room_at(place: Place, taken: [Place]) -> F64 {
  var room = enough_room
  for other in taken { room = min(room, place.distance_to(other)) }
  room
}
