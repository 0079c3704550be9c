// The player's sketch, the corners that it makes, and Undo.
import extra/undo { History }
import ../rules/corners { Corners }
import ../rules/sketch { Sketch }
import ./play
import ./progress

pub live sketch = progress.attempt.sketch

live drawn = @sketch.corners(play.commission)
pub live corners = Corners(@drawn, play.survey)

pub var history = History<Sketch>.new()

// The puzzle and the sketch that the history leads up to.
var last_saved = (progress.puzzle, @sketch)

// Undo mustn't bring back another puzzle's sketch, or wipe out another tab's work.
task forget_history {
  restart on progress.puzzle, @sketch

  if (progress.puzzle, @sketch) != @last_saved { @history.clear() }
}

fn save(changed: Sketch) {
  @last_saved = (progress.puzzle, changed)
  progress.save_sketch(changed)
}

// Each call is one step for Undo.
pub fn change_sketch(change: fn(edit Sketch)) {
  if play.game.is_solved { return }
  var changed = copy @sketch
  @history.change(edit changed, change)
  save(changed)
}

pub fn undo_change() {
  var earlier = copy @sketch
  if not play.game.is_solved and @history.undo(edit earlier) { save(earlier) }
}

pub fn redo_change() {
  var later = copy @sketch
  if not play.game.is_solved and @history.redo(edit later) { save(later) }
}
