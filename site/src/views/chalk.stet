// The player's construction lines, and the corners that they make.
import ../drawing/projection { Place, Projection, floor_y, left_x, right_x }
import ../drawing/slope_tags { place_tags, tag_height_ems, tag_width_ems }
import ../rules/corners { Corners }
import ../rules/line { Line }
import ../rules/sketch { Sketch }
import ../rules/survey { Point, Survey }
import ./wording { slope_text }

pub view Construction(projection: Projection, sketch: Sketch, corners: Corners) {
  <clipPath id="cloth"><rect x={left_x} width={right_x - left_x} height={floor_y}/></clipPath>
  for line in sketch.lines key line {
    <ChalkLine projection={projection} line={line}/>
  }
  for i, cross in corners.crosses key i {
    place = projection.place(cross.point)
    <path class="cross" d="M -7 -7 L 7 7 M -7 7 L 7 -7" transform={place.translation()}/>
  }
  for i, corner in corners.diamonds key i {
    place = projection.place(corner.point)
    <path class="corner" d="M 0 -9 L 9 0 L 0 9 L -9 0 Z" transform={place.translation()}/>
  }
}

pub view SlopeTags(projection: Projection, survey: Survey, sketch: Sketch) {
  live tags = place_tags(sketch, survey, projection)

  for i, tag in @tags key i {
    <path class="leader" d="M {tag.foot.text()} L {tag.place.text()}"/>
  }
  for i, line in sketch.lines key line { <SlopeTag place={@tags[i].place} line={line}/> }
}

// The line that's being ruled, which has no other end until the pointer has moved.
pub view Preview(projection: Projection, start: Point, aim: Point?) {
  <circle class="ring" r="13" transform={projection.place(start).translation()}/>
  if aim is some(end) and Line.through(start, end) is some(line) {
    tip = projection.place(end)
    <g class="preview">
      <ChalkLine projection={projection} line={line}/>
      <circle class="ring" r="13" transform={tip.translation()}/>
      <SlopeTag place={tip.offset(0.0, if tip.y < 130.0 { 40.0 } else { -60.0 })} line={line}/>
    </g>
  }
}

view ChalkLine(projection: Projection, line: Line) {
  live ends = projection.ends_of(line)

  <path
    class="chalk-line"
    class.fractional={line.whole_slope() is none}
    d="M {@ends.0.text()} L {@ends.1.text()}"
    clip-path="url(#cloth)"
  />
}

view SlopeTag(place: Place, line: Line) {
  live is_whole = line.whole_slope() is not none
  live width = tag_width_ems(line)

  <g class="slope-tag" class.fractional={not @is_whole} transform={place.translation()}>
    <rect
      x="{-@width / 2.0}em"
      y="{-tag_height_ems / 2.0}em"
      width="{@width}em"
      height="{tag_height_ems}em"
      rx="{tag_height_ems / 2.0}em"
    />
    <text>{slope_text(line)}</text>
  </g>
}
