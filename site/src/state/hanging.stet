// The weights that the player has hung, and the cord that shows how they'd really hang.
import ../rules/answer { flaw_in }
import ../rules/chain { Kilograms, is_full_set }
import ../rules/cord { Cord }
import ./play
import ./ruling
import ./sketching

// Either end may be the tray, which is none. Every change of weights is made here, so that none
// leaves a line half ruled.
pub fn move_weight(weight: Kilograms, from: Int?, to: Int?) {
  ruling.cancel_line()
  sketching.change_sketch(it => {
    if from is some(position) { it.hang(position, 0) }
    if to is some(position) { it.hang(position, weight) }
  })
}

// A weight of 0 takes off the one that's there.
pub fn hang(position: Int, weight: Kilograms) { move_weight(weight, none, position) }

pub live answer = sketching.sketch.answer(play.commission)

// The cord is strung once the player has hung the right number of weights.
pub live cord: Cord? = if is_full_set(play.commission, @answer) {
  Cord(play.survey, @answer)
} else {
  none
}

pub live flaw = flaw_in(@answer, play.survey)
