// Cuts the stones of the arch that a chain makes when it's turned over.
import ../rules/chain { Chain }
import ./projection { Place, Projection }

// The chain turns over about the level line at this y.
pub const mirror_y = 282.5

const half_thickness = 20.0
const stone_length = 34.0

// How far the stone at a kink reaches along each of its stretches.
const knuckle_reach = 20.0

pub const half_pinnacle_width = 14.0

// A hook, whose weight is 0, or a kink.
pub data Node { key position: Int, place: Place, weight: Int }

// `progress` is 0 at either foot of the arch and 1 at the middle, which is laid last.
pub data Stone { outline: List<Place>, is_knuckle: Bool = false, progress: F64 = 0.0 }

pub fn hanging_nodes(chain: Chain) -> List<Node> {
  projection = Projection { commission: chain.commission }
  var nodes = List<Node>()
  for position, weight in chain.weights {
    if weight == 0 and chain.commission.is_between_hooks(position) { continue }
    place = Place { x: projection.x(position), y: projection.y(chain.heights[position]) }
    nodes.push(Node { position, place, weight })
  }

  nodes
}

pub fn standing_nodes(chain: Chain) -> List<Node> {
  var nodes = hanging_nodes(chain)
  for edit node in nodes { node.place.y = 2.0 * mirror_y - node.place.y }
  nodes
}

// One straight part of the arch, which runs from left to right.
data Stretch { start: Place, end: Place }

fn Stretch.length(self) -> F64 { @start.distance_to(@end) }

// The place that's `along` from the start, and `outward` from the middle of the stones.
fn Stretch.place(self, along: F64, outward: F64) -> Place {
  share = outward / @length()
  middle = @start.toward(@end, along / @length())
  middle.offset((@end.y - @start.y) * share, (@start.x - @end.x) * share)
}

fn Stretch.angle(self) -> F64 { (@end.y - @start.y).atan2(@end.x - @start.x) }

fn stretch_after(nodes: [Node], index: Int) -> Stretch {
  Stretch { start: nodes[index].place, end: nodes[index + 1].place }
}

// The stones from left to right, with the line through the nodes running down their middle.
pub fn cut_stones(nodes: [Node]) -> List<Stone> {
  var stones = List<Stone>()
  for i in 0..nodes.size - 1 {
    stretch = stretch_after(nodes, i)
    if i > 0 { stones.push(knuckle(stretch_after(nodes, i - 1), stretch)) }
    stones.append(
      straight_stones(stretch, reach_of(nodes[i]), stretch.length() - reach_of(nodes[i + 1]))
    )
  }

  middle = F64(stones.size - 1) / 2.0
  for i in 0..stones.size { stones[i].progress = 1.0 - (F64(i) - middle).abs() / middle }
  stones
}

// At a hook, the stones run on into the pier.
fn reach_of(node: Node) -> F64 {
  if node.weight > 0 { knuckle_reach } else { -half_thickness }
}

fn straight_stones(stretch: Stretch, from: F64, to: F64) -> List<Stone> {
  count = ((to - from) / stone_length).round().to_int_clamped(1, 100)
  length = (to - from) / F64(count)
  List.filled_by(count, i => {
    (near, far) = (from + F64(i) * length, from + F64(i + 1) * length)
    Stone {
      outline: [
        stretch.place(near, -half_thickness), stretch.place(near, half_thickness),
        stretch.place(far, half_thickness), stretch.place(far, -half_thickness),
      ],
    }
  })
}

fn knuckle(before: Stretch, after: Stretch) -> Stone {
  miter = half_thickness * ((after.angle() - before.angle()) / 2.0).tan()
  joint = before.length() - knuckle_reach
  outline: List<Place> = [
    before.place(joint, -half_thickness),
    before.place(joint, half_thickness),
    after.place(-miter, half_thickness),
    after.place(knuckle_reach, half_thickness),
    after.place(knuckle_reach, -half_thickness),
    after.place(miter, -half_thickness),
  ]
  Stone { outline, is_knuckle: true }
}

// How far above a kink its pinnacle has to start, to be clear of the sloping stones.
pub fn plinth_height(nodes: [Node], index: Int) -> F64 {
  tilt =
    ((stretch_after(nodes, index - 1).angle() + stretch_after(nodes, index).angle()) / 2.0).abs()
  (half_thickness + 6.0) / tilt.cos() + half_pinnacle_width * tilt.tan()
}
