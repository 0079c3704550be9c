// The parts of the architect's workshop that never change during a game.
import ../drawing/projection { Projection, floor_y, left_x, right_x, stage_height, stage_width }

pub view Backdrop() {
  <defs>
    <radialGradient id="lamplight" cy="0.35" r="0.8">
      <stop offset="0" stop-color="#4d5560"/>
      <stop offset="1" stop-color="#191c23"/>
    </radialGradient>
    <linearGradient id="boards" x2="0" y2="1">
      <stop offset="0" stop-color="#1d120b"/>
      <stop offset="1" stop-color="#46301d"/>
    </linearGradient>
    <linearGradient id="brass">
      <stop offset="0" stop-color="#b98630"/>
      <stop offset="0.35" stop-color="#fbe3a0"/>
      <stop offset="1" stop-color="#b07c26"/>
    </linearGradient>
  </defs>
  <rect width={stage_width} height={floor_y} fill="url(#lamplight)"/>
  <rect y={floor_y} width={stage_width} height={stage_height - floor_y} fill="url(#boards)"/>
}

// The posts that carry the hooks are graduated in centimeters.
pub view Posts(projection: Projection) {
  live ceiling = projection.commission.ceiling()
  live label_every = if @ceiling > 90 { 20 } else { 10 }

  <rect class="post" width={left_x} height={floor_y}/>
  <rect class="post" x={right_x} width={stage_width - right_x} height={floor_y}/>
  <path class="marks" d={graduations(projection, left_x, -1.0)}/>
  <path class="marks" d={graduations(projection, right_x, 1.0)}/>
  for height in 1..=@ceiling if height % @label_every == 0 {
    <text class="ruler-number" x="28" y={projection.y(height)}>{height}</text>
    <text class="ruler-number" x={stage_width - 28.0} y={projection.y(height)}>{height}</text>
  }
}

// A mark for every centimeter, each running from `x` to the left (-1) or to the right (1).
fn graduations(projection: Projection, x: F64, direction: F64) -> Text {
  var path = ""
  for height in 1..=projection.commission.ceiling() {
    length = if height % 10 == 0 { 26.0 } else if height % 5 == 0 { 19.0 } else { 11.0 }
    path.add("M {x} {projection.y(height).to_fixed(1)} h {length * direction} ")
  }

  path
}

pub view Valance() {
  live scallops = "q 50 30 100 0 ".repeat(10)

  <path class="valance" d="M 0 0 V 26 {@scallops} V 0 Z"/>
  <path class="fringe" d="M 0 29 {@scallops}"/>
  <path class="braid" d="M 0 25 {@scallops}"/>
}
