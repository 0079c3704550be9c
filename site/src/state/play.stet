// The game that's being played. It's worked out afresh from the puzzle and the moves, so nothing
// that the page keeps can alter the chain.
import extra/undo { History }
import ../rules/answer { flaw_in }
import ../rules/chain { Kilograms, is_full_set }
import ../rules/cord { Cord }
import ../rules/corners { Corners }
import ../rules/line { Line }
import ../rules/sketch { Sketch }
import ../rules/survey { Point }
import ./progress

live moves = progress.attempt.moves
pub live sketch = progress.attempt.sketch

live unplayed = progress.puzzle.start()
pub live game = @unplayed.replay(@moves)
pub live survey = @game.survey
pub live commission = progress.puzzle.commission
pub live verdict = @game.verdict()

// Asking the verdict first saves counting a lucky win's many chains again.
pub live has_seal = @verdict == :proved and @game.has_seal()

// The gallery shows a monument's chain, so this does nothing until the game is won.
pub fn save_win() {
  played = @game
  if played.is_solved { progress.save_monument(played.stars(), @has_seal) }
}

pub var history = History<Sketch>.new()

// The puzzle and the sketch that the history leads up to.
var last_saved = (progress.puzzle, @sketch)

// Undo mustn't bring back another puzzle's sketch, or wipe out another tab's work.
task forget_history {
  restart on progress.puzzle, @sketch

  if (progress.puzzle, @sketch) != @last_saved { @history.clear() }
}

fn save_sketch(changed: Sketch) {
  @last_saved = (progress.puzzle, changed)
  progress.save_sketch(changed)
}

fn change_sketch(change: fn(edit Sketch)) {
  if @game.is_solved { return }
  var changed = copy @sketch
  @history.change(edit changed, change)
  save_sketch(changed)
}

pub fn undo_change() {
  var earlier = copy @sketch
  if not @game.is_solved and @history.undo(edit earlier) { save_sketch(earlier) }
}

pub fn redo_change() {
  var later = copy @sketch
  if not @game.is_solved and @history.redo(edit later) { save_sketch(later) }
}

// The position that the plumb line is at, which is where the buttons and the keys act.
pub var cursor = 1

task reset_cursor_for_each_puzzle {
  restart on progress.puzzle

  @cursor = 1
}

pub fn move_cursor(position: Int) { @cursor = position.clamp(1, @commission.span - 1) }

// The first end of the line that's being ruled.
pub var line_start: Point? = none

pub fn start_line(point: Point) { @line_start = point }

pub fn cancel_line() { @line_start = none }

pub fn finish_line(end: Point) {
  start = @line_start.take() else return
  line = Line.through(start, end) else return
  change_sketch(it => it.rule(line))
}

// Makes a point the first end of a line, or the second if there's already a first.
pub fn pick(point: Point) {
  if @line_start is none { start_line(point) } else { finish_line(point) }
}

pub fn erase(line: Line) { change_sketch(it => it.erase(line)) }

pub fn hang(position: Int, weight: Kilograms) {
  cancel_line()
  change_sketch(it => it.hang(position, weight))
}

// Either end of the move may be the tray, which is none. It's one step for Undo.
pub fn move_weight(weight: Kilograms, from: Int?, to: Int?) {
  cancel_line()
  change_sketch(it => {
    if from is some(position) { it.hang(position, 0) }
    if to is some(position) { it.hang(position, weight) }
  })
}

pub live answer = @sketch.answer(@commission)

// The cord is strung once the player has hung the right number of weights.
pub live cord: Cord? = if is_full_set(@commission, @answer) { Cord(@survey, @answer) } else { none }

pub live flaw = flaw_in(@answer, @survey)

task bring_each_seal_to_the_gallery {
  restart on progress.puzzle

  opened = @game
  if opened.is_solved and @has_seal { progress.save_late_seal(opened.stars()) }
}

live drawn = @sketch.corners(@commission)
pub live corners = Corners(@drawn, @survey)
