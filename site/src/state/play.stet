// The game that's being played. It's worked out afresh from the puzzle and the moves, so nothing
// that the page keeps can alter the chain.
import ../rules/game { Game, Move }
import ../rules/puzzle { Puzzle }

pub var puzzle = Puzzle { commission: :footbridge, number: 1 }
var moves: List<Move> = []

live chain = @puzzle.chain()
pub live game = Game.replay(@chain, @moves)
pub live survey = @game.survey
pub live commission = @puzzle.commission

// The position that the plumb line is at, which is where the buttons and the keys act.
pub var cursor = 1

pub fn move_cursor(position: Int) { @cursor = position.clamp(1, @commission.span - 1) }

pub live can_lift = @survey.point_at(@cursor) is none and not @game.is_solved

pub fn lift_curtain() {
  if @can_lift { @moves.push(:lift(@cursor)) }
}
