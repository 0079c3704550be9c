// The game that's being played. It's worked out afresh from the puzzle and the moves, so nothing
// that the page keeps can alter the chain. No other state may try moves on that chain, so keep this
// file short enough to check by eye that it gives nothing away.
import ./progress

live moves = progress.attempt.moves
live unplayed = progress.puzzle.start()
pub live game = @unplayed.replay(@moves)
pub live survey = @game.survey
pub live commission = progress.puzzle.commission
pub live verdict = @game.verdict()

// Asking the verdict first saves counting a lucky win's many chains again.
pub live has_seal = @verdict == :proved and @game.has_seal()

// The gallery shows a monument's chain, so this does nothing until the game is won.
pub fn save_win() {
  played = @game
  if played.is_solved { progress.save_monument(played.stars(), @has_seal) }
}
