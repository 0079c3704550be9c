// Phrases that several views use.
import ../rules/line { Line }

pub fn signed(slope: Int) -> Text {
  if slope > 0 { "+{slope}" } else if slope < 0 { "−{-slope}" } else { "0" }
}

// Two decimal places are enough that a slope which isn't whole never looks as if it were.
pub fn slope_text(line: Line) -> Text {
  if line.whole_slope() is some(slope) { return signed(slope) }
  sign = if line.slope() > 0.0 { "+" } else { "−" }
  "{sign}{line.slope().abs().to_fixed(2)}"
}

// As in "a, b and c".
pub fn joined_with_and(items: [Text]) -> Text {
  last = items.last() else panic("there's nothing to list")
  if items.size == 1 { last } else { "{items[..items.size - 1].join(", ")} and {last}" }
}

pub fn star_row(stars: Int) -> Text {
  List.filled_by(3, i => if i < stars { "★" } else { "☆" }).join("")
}
