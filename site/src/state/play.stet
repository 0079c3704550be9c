// The game that's being played. It's worked out afresh from the puzzle and the moves, so nothing
// that the page keeps can alter the chain.
import extra/undo { History }
import ../rules/answer { can_be_named, flaw_in }
import ../rules/apprentice { Advice, advise }
import ../rules/census { Census }
import ../rules/chain { Kilograms, is_full_set }
import ../rules/cord { Cord }
import ../rules/corners { Corners }
import ../rules/line { Line }
import ../rules/sketch { Sketch }
import ../rules/survey { Point }
import ./progress

live moves = progress.attempt.moves
pub live sketch = progress.attempt.sketch

live unplayed = progress.puzzle.start()
pub live game = @unplayed.replay(@moves)
pub live survey = @game.survey
pub live commission = progress.puzzle.commission
pub live verdict = @game.verdict()

// Asking the verdict first saves counting a lucky win's many chains again.
pub live has_seal = @verdict == :proved and @game.has_seal()

pub var history = History<Sketch>.new()

// The puzzle and the sketch that the history leads up to.
var last_saved = (progress.puzzle, @sketch)

// Undo mustn't bring back another puzzle's sketch, or wipe out another tab's work.
task forget_history {
  restart on progress.puzzle, @sketch

  if (progress.puzzle, @sketch) != @last_saved { @history.clear() }
}

fn save_sketch(changed: Sketch) {
  @last_saved = (progress.puzzle, changed)
  progress.save_sketch(changed)
}

fn change_sketch(change: fn(edit Sketch)) {
  if @game.is_solved { return }
  var changed = copy @sketch
  @history.change(edit changed, change)
  save_sketch(changed)
}

pub fn undo_change() {
  var earlier = copy @sketch
  if not @game.is_solved and @history.undo(edit earlier) { save_sketch(earlier) }
}

pub fn redo_change() {
  var later = copy @sketch
  if not @game.is_solved and @history.redo(edit later) { save_sketch(later) }
}

// The position that the plumb line is at, which is where the buttons and the keys act.
pub var cursor = 1

task reset_cursor_for_each_puzzle {
  restart on progress.puzzle

  @cursor = 1
}

pub fn move_cursor(position: Int) { @cursor = position.clamp(1, @commission.span - 1) }

pub fn can_lift(position: Int) -> Bool {
  @survey.point_at(position) is none and not @game.is_solved
}

pub fn lift_curtain(position: Int) {
  cancel_line()
  if can_lift(position) { progress.save_move(:lift(position)) }
}

// The first end of the line that's being ruled.
pub var line_start: Point? = none

pub fn start_line(point: Point) { @line_start = point }

pub fn cancel_line() { @line_start = none }

pub fn finish_line(end: Point) {
  start = @line_start.take() else return
  line = Line.through(start, end) else return
  change_sketch(it => it.rule(line))
}

// Makes a point the first end of a line, or the second if there's already a first.
pub fn pick(point: Point) {
  if @line_start is none { start_line(point) } else { finish_line(point) }
}

pub fn erase(line: Line) { change_sketch(it => it.erase(line)) }

pub fn hang(position: Int, weight: Kilograms) {
  cancel_line()
  change_sketch(it => it.hang(position, weight))
}

// Either end of the move may be the tray, which is none. It's one step for Undo.
pub fn move_weight(weight: Kilograms, from: Int?, to: Int?) {
  cancel_line()
  change_sketch(it => {
    if from is some(position) { it.hang(position, 0) }
    if to is some(position) { it.hang(position, weight) }
  })
}

live answer = @sketch.answer(@commission)

// The cord is strung once the player has hung the right number of weights.
pub live cord: Cord? = if is_full_set(@commission, @answer) { Cord(@survey, @answer) } else { none }

pub live flaw = flaw_in(@answer, @survey)
pub live can_name = can_be_named(@answer, @survey) and not @game.is_solved

// The lantern has its own sign, so it ends neither a hint nor the news of a wrong answer.
live last_move = @moves.last_where(move => move != :light_lantern)

// Where the architect has just shown up the weights that are hanging now.
pub live correction: Int? = if @last_move == :name(@answer) and not @game.is_solved {
  @game.corrections.last()
} else {
  none
}

pub fn name_weights() {
  if not @can_name { return }
  cancel_line()
  progress.save_move(:name(@answer))
  if @correction is some(position) { move_cursor(position) }
  played = @game
  if played.is_solved { progress.save_monument(played.stars(), @has_seal) }
}

task bring_each_seal_to_the_gallery {
  restart on progress.puzzle

  opened = @game
  if opened.is_solved and @has_seal { progress.save_late_seal(opened.stars()) }
}

// The apprentice talks the player through their first gate for nothing.
live is_lesson = @commission == :gate and progress.journal.monument_for(:gate) is none

// A hint lasts until the next reading or answer, so it follows the player's sketch until then.
pub live advice: Advice? = if not @game.is_solved and (@is_lesson or @last_move == :ask_for_hint) {
  advise(@survey, @sketch)
} else {
  none
}

pub fn ask_for_hint() {
  if @advice is not none or @game.is_solved { return }
  cancel_line()
  progress.save_move(:ask_for_hint)
}

live drawn = @sketch.corners(@commission)
pub live corners = Corners(@drawn, @survey)

live is_lantern_lit = @game.is_lantern_lit
pub live lantern: Census? = if @is_lantern_lit { Census(@survey) } else { none }

pub fn light_lantern() {
  if @is_lantern_lit or @game.is_solved { return }
  cancel_line()
  progress.save_move(:light_lantern)
}
