// The plumb line, which is where the buttons and the keys act.
import ./play
import ./progress

pub var position = 1

task reset_for_each_puzzle {
  restart on progress.puzzle

  @position = 1
}

pub fn move_to(wanted: Int) { @position = wanted.clamp(1, play.commission.span - 1) }

pub fn move_by(steps: Int) { move_to(@position + steps) }
