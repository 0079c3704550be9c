// What the player knew after each reading of a game that they've won.
import ./census { Census, first_rival }
import ./chain { Kilograms }
import ./game { Game }
import ./survey { Point, Survey }

pub type Mark = showed_up_an_answer | ruled_nothing_out | left_one_chain

// The first step has no reading, and only a lucky win's last step has a rival.
pub data Step {
  reading: Point?,
  survey: Survey,
  census: Census,
  marks: List<Mark>,
  rival: List<Kilograms>?,
}

// The step that follows these. It's none after the last, or if the game hasn't been won.
pub fn step_after(earlier: [Step], game: Game) -> Step? {
  claim (result is not none) == (game.is_solved and earlier.size <= game.read_order.size)

  chain = try game.revealed()
  if earlier.size > game.read_order.size { return none }
  taken = game.read_order[..earlier.size]
  survey = with_only(taken, game.survey)
  census = Census(survey)
  rival = if taken.size == game.read_order.size { first_rival(chain.weights, survey) } else { none }
  position = taken.last() else return Step { reading: none, survey, census, marks: [], rival }

  var marks = List<Mark>()
  if game.corrections.has(position) { marks.push(:showed_up_an_answer) }
  if census.count == earlier[earlier.size - 1].census.count {
    marks.push(:ruled_nothing_out)
  } else if census.count == 1 {
    marks.push(:left_one_chain)
  }

  Step { reading: survey.point_at(position), survey, census, marks, rival }
}

// The survey as it was when just these positions had been read.
fn with_only(positions: [Int], survey: Survey) -> Survey {
  claim result.commission == survey.commission and result.hooks() == survey.hooks()
  claim every at in 1..survey.commission.span {
    if positions.has(at) {
      result.heights[at] == survey.heights[at]
    } else {
      result.heights[at] is none
    }
  }

  var heights = survey.heights
  for at in 1..survey.commission.span {
    if not positions.has(at) { heights[at] = none }
  }

  Survey { ..survey, heights }
}
