// How far the player has stepped through a game that they've won. None of it is saved.
import ../rules/hindsight { Step, step_after }
import ./play
import ./progress

// These run up to the step that's showing. Each is worked out as it's reached, so no press has to
// wait for all of a Cathedral's counts.
pub var steps: List<Step> = []

pub live is_on = not @steps.is_empty()

task stop_for_each_game {
  restart on progress.puzzle, play.game

  @steps = []
}

// The first step forward begins the look back.
pub fn step_forward() {
  if step_after(@steps, play.game) is some(step) { @steps.push(step) }
}

pub fn step_back() {
  if @steps.size > 1 { _ = @steps.pop() }
}

pub fn stop() {
  @steps = []
  Window.focus("look-back")
}
