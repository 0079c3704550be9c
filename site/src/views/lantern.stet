// What the lantern shows of the chains that are still possible.
import ../drawing/projection { Place, Projection, polyline }
import ../rules/census { Census, Range }
import ../rules/survey { Point }

// The outline runs along the highest heights, and comes back along the lowest.
pub view Shading(projection: Projection, ranges: List<Range>) {
  live tops = edge(ranges.map(range => range.highest), projection)
  live bottoms = edge(ranges.map(range => range.lowest), projection)

  if not ranges.is_empty() {
    <polygon class="shading" points={polyline(@tops + @bottoms.reversed())}/>
  }
}

fn edge(heights: [Int], projection: Projection) -> List<Place> {
  List.filled_by(heights.size, position => projection.place(Point {
    position,
    height: heights[position],
  }))
}

// It's there even while the lantern is out, so that a screen reader hears it being lit.
pub view LanternSign(census: Census?, cursor: Int) {
  <p class="lantern-sign" role="status">
    if census is some(lit) {
      <b>
        if lit.count == 1 {
          "Only one chain is possible"
        } else {
          "{lit.count.with_commas()} possible chains"
        }
      </b>
      if lit.ranges().get(cursor) is some(range) {
        <span>" {range_text(range)} at position {cursor}"</span>
      }
    }
  </p>
}

fn range_text(range: Range) -> Text {
  if range.lowest == range.highest {
    "{range.lowest} cm"
  } else {
    "{range.lowest} to {range.highest} cm"
  }
}
