// The moves, which are paid for and can't be undone. aids.stet has the hint and the lantern.
import ../rules/answer { can_be_named }
import ../rules/game { Move }
import ./hanging
import ./play
import ./plumb_line
import ./progress
import ./ruling

// Every move is made here, so that none leaves a line half ruled.
pub fn make(move: Move) {
  ruling.cancel_line()
  progress.save_move(move)
}

// The lantern has its own sign, so it ends neither a hint nor the news of a wrong answer.
pub live latest = progress.attempt.moves.last_where(move => move != :light_lantern)

pub fn can_lift(position: Int) -> Bool {
  play.survey.point_at(position) is none and not play.game.is_solved
}

// Pulling a tassel that's been read is no move, but it drops the line as a click on the cloth does.
pub fn lift_curtain(position: Int) {
  if can_lift(position) { make(:lift(position)) } else { ruling.cancel_line() }
}

pub live can_name = can_be_named(hanging.answer, play.survey) and not play.game.is_solved

// Where the architect has just shown up the weights that are hanging now.
pub live correction: Int? = if @latest == :name(hanging.answer) and not play.game.is_solved {
  play.game.corrections.last()
} else {
  none
}

pub fn name_weights() {
  if not @can_name { return }
  make(:name(hanging.answer))
  if @correction is some(position) { plumb_line.move_to(position) }
  play.save_win()
}
