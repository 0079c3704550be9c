import ../rules/commission { Commission }
import ../rules/puzzle { ChainNumber, Puzzle }

// A ray from a place inside a polygon crosses its edges an odd number of times.
fn is_inside(place: Place, outline: [Place]) -> Bool {
  var crossings = 0
  for i, a in outline {
    b = outline[(i + 1) % outline.size]
    if (a.x > place.x) == (b.x > place.x) { continue }
    if a.y + (b.y - a.y) * (place.x - a.x) / (b.x - a.x) > place.y { crossings += 1 }
  }

  crossings % 2 == 1
}

test "the stones cover the line of thrust, with no gaps or overlaps" (
  commission: Commission,
  number: ChainNumber,
) {
  nodes = standing_nodes(Puzzle { commission, number }.chain())
  stones = cut_stones(nodes)
  expect stones.count(stone => stone.is_knuckle) == commission.weight_count
  for i in 1..nodes.size {
    for tenth in 0..10 {
      on_line = nodes[i - 1].place.toward(nodes[i].place, (F64(tenth) + 0.0137) / 10.0)
      for drop in [-15.0, 0.0, 15.0] {
        expect stones.count(stone => is_inside(on_line.offset(0.0, drop), stone.outline)) == 1
      }
    }
  }
}
