// How much of the stage its numbers cover.
import ../rules/sketch { Sketch }
import ../rules/survey { Point, Survey }
import ./masonry { Node }
import ./projection { Place, Projection }
import ./slope_tags { place_tags, tag_height_ems, tag_width_ems }

// These are the style sheets' sizes for a phone. They're the largest, so what's apart there is
// apart in any window.
const height_em = 30.0
const tag_em = 27.0
pub const weight_size = 34.0

// How far the middle of a brass weight hangs under its node.
const weight_drop = 34.0

pub data Patch { center: Place, width: F64, height: F64 }

// It's negative if they overlap.
pub fn Patch.gap_to(self, other: Patch) -> F64 {
  across = (@center.x - other.center.x).abs() - (@width + other.width) / 2.0
  down = (@center.y - other.center.y).abs() - (@height + other.height) / 2.0
  max(across, down)
}

// From a pin to the middle of its height's baseline. Each leans toward the middle of the stage,
// where it's clear of the lines through its neighbors.
pub fn height_offset(pin: Point, projection: Projection) -> Place {
  Place { x: 19.0 - 38.0 * F64(pin.position) / F64(projection.commission.span), y: -13.0 }
}

// The heights, the slope tags, and the weights that hang under the chain's nodes.
pub fn lettered_patches(
  survey: Survey,
  sketch: Sketch,
  nodes: [Node],
  projection: Projection,
) -> List<Patch> {
  var patches = List<Patch>()
  for pin in survey.points() {
    offset = height_offset(pin, projection)
    center = projection.place(pin).offset(offset.x, offset.y - height_em / 3.0)
    digits = F64("{pin.height}".size)
    patches.push(Patch { center, width: 0.6 * height_em * digits, height: height_em })
  }

  for i, tag in place_tags(sketch, survey, projection) {
    width = tag_width_ems(sketch.lines[i]) * tag_em
    patches.push(Patch { center: tag.place, width, height: tag_height_ems * tag_em })
  }

  for node in nodes {
    if node.weight > 0 {
      patches.push(weight_patch(node.place.offset(0.0, weight_drop)))
    }
  }

  patches
}

pub fn weight_patch(center: Place) -> Patch {
  Patch { center, width: weight_size, height: weight_size }
}
