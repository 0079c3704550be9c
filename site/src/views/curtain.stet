// The curtain, and what lifting it has shown.
import ../drawing/lettering { height_offset }
import ../drawing/projection { Projection, floor_y, left_x, right_x }
import ../rules/survey { Point, Survey }

pub view Curtain(projection: Projection, readings: List<Point>) {
  <defs>
    // The curtain has one fold for each step, so that its creases mark the positions.
    <linearGradient
      id="velvet"
      gradientUnits="userSpaceOnUse"
      spreadMethod="repeat"
      x1={projection.x(0)}
      x2={projection.x(1)}
    >
      <stop offset="0" stop-color="#480d1a"/>
      <stop offset="0.4" stop-color="#771c2c"/>
      <stop offset="0.75" stop-color="#641624"/>
      <stop offset="1" stop-color="#480d1a"/>
    </linearGradient>
    <radialGradient id="vignette" cy="0.55" r="0.75">
      <stop offset="0.3" stop-color="#14030a" stop-opacity="0"/>
      <stop offset="1" stop-color="#14030a" stop-opacity="0.6"/>
    </radialGradient>
  </defs>
  <rect x={left_x} width={right_x - left_x} height={floor_y} fill="url(#velvet)"/>
  <rect x={left_x} width={right_x - left_x} height={floor_y} fill="url(#vignette)"/>
  <path class="hem" d="M {left_x} {floor_y - 2.0} H {right_x}"/>
  for reading in readings key reading.position {
    <Opening projection={projection} reading={reading}/>
  }
}

// The curtain parts just as far as the chain, so it shows the height and nothing of the slope.
view Opening(projection: Projection, reading: Point) {
  live rise = floor_y - projection.y(reading.height)

  <g transform="translate({projection.x(reading.position)} {floor_y})">
    <g class="opening">
      <path class="gap" d="M -14 0 Q -3 {-@rise * 0.3} 0 {-@rise} Q 3 {-@rise * 0.3} 14 0"/>
      <path class="rod" d="M 0 0 V {-@rise}"/>
      <path class="rod-bands" d="M 0 0 V {-@rise}" stroke-dasharray={projection.centimeter()}/>
    </g>
  </g>
}

// A numbered tassel for each position, and the plumb line that hangs at the cursor.
pub view Tassels(projection: Projection, survey: Survey, cursor: Int) {
  live width = projection.step_width()

  <path class="plumb-line" d="M {projection.x(cursor)} 0 V {floor_y}"/>
  for position in 1..survey.commission.span {
    <g
      class="tassel"
      class.read={survey.point_at(position) is not none}
      class.chosen={position == cursor}
      class.crowded={position % 2 == 1 or (position - cursor).abs() == 1}
      transform="translate({projection.x(position)} {floor_y})"
    >
      <rect x={-@width / 2.0} width={@width} height="75" fill="transparent"/>
      <path d="M -1 0 V 9 a 4.5 4.5 0 0 0 -2 8 L -7 34 q 7 3 14 0 L 3 17 a 4.5 4.5 0 0 0 -2 -8 V 0 Z"/>
      <circle cy="53" r="15"/>
      <text y="53">{position}</text>
    </g>
  }
}

// A brass pin at each hook and each reading, labeled with its height.
pub view Pins(projection: Projection, points: List<Point>, cursor: Int) {
  for point in points key point.position {
    offset = height_offset(point, projection)

    <g
      class="pin"
      class.chosen={point.position == cursor}
      transform={projection.place(point).translation()}
    >
      <circle r="7" fill="url(#brass)"/>
      <text x={offset.x} y={offset.y}>{point.height}</text>
    </g>
  }
}
