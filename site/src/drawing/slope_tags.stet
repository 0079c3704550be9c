// Finds room beside each construction line for the tag that gives its slope.
import ../rules/line { Line }
import ../rules/sketch { Sketch }
import ../rules/survey { Survey }
import ./projection { Place, Projection, floor_y, left_x, right_x }

// From the center of a tag to that of any other, or to a pin or a corner.
const least_center_distance = 48.0

// The lengths of leader to try. Above a line is best, since nothing else is drawn inside the sag.
const leader_lengths = [66.0, 100.0, 134.0, -36.0, -70.0, -104.0]

// A leader runs to the tag from its `foot`, which is halfway between the line's two points.
pub data Tag { foot: Place, place: Place }

pub const tag_height_ems = 1.24

pub fn tag_width_ems(line: Line) -> F64 {
  if line.whole_slope() is none { 3.4 } else { 2.1 }
}

pub fn place_tags(sketch: Sketch, survey: Survey, projection: Projection) -> List<Tag> {
  // A tag keeps clear of every pin and corner, whether that's a diamond or a cross.
  marked = survey.points() + sketch.corners(survey.commission).map(corner => corner.point)
  var taken = marked.map(point => projection.place(point))
  var tags = List<Tag>()
  for line in sketch.lines {
    foot = projection.place(line.left).toward(projection.place(line.right), 0.5)
    tilt = (line.slope() / F64(projection.commission.step())).atan()
    choices = leader_lengths.map(length => foot.offset(-length * tilt.sin(), -length * tilt.cos()))
    place = choices.first_where(choice => is_free(choice, taken)) else foot
    taken.push(place)
    tags.push(Tag { foot, place })
  }

  tags
}

fn is_free(place: Place, taken: [Place]) -> Bool {
  is_on_cloth = left_x < place.x < right_x and 58.0 < place.y < floor_y - 15.0
  is_on_cloth and taken.all(other => place.distance_to(other) >= least_center_distance)
}
