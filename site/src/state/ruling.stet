// Ruling a line, one end at a time, and erasing one.
import ../rules/line { Line }
import ../rules/survey { Point }
import ./sketching

// The first end of a line that's half ruled. Making a move or changing a weight drops it.
pub var line_start: Point? = none

pub fn start_line(point: Point) { @line_start = point }

pub fn cancel_line() { @line_start = none }

pub fn finish_line(end: Point) {
  start = @line_start.take() else return
  line = Line.through(start, end) else return
  sketching.change_sketch(it => it.rule(line))
}

// Makes a point the first end of a line, or the second if there's already a first.
pub fn pick(point: Point) {
  if @line_start is none { start_line(point) } else { finish_line(point) }
}

pub fn erase(line: Line) { sketching.change_sketch(it => it.erase(line)) }
