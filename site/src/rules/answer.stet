// Which answers the player can name. That goes by the survey alone, so a refusal gives nothing
// away.
import ./census { counts_agree, is_possible_chain, load_at }
import ./chain { Chain, Kilograms, is_full_set, lightest }
import ./cord { Cord, only_the_answer_fits }
import ./survey { Survey, could_be }

// Why a cord isn't a possible chain, even if it passes through every pin. Only a save that's been
// edited by hand can have a weight that's too light.
pub type Flaw = slopes_not_whole | dips_below_floor | too_light

pub fn flaw_in(weights: [Kilograms], survey: Survey) -> Flaw? {
  scaled = Cord(survey, weights).scaled_heights
  if scaled.any(height => height % survey.commission.span != 0) { return :slopes_not_whole }
  if scaled.any(height => height < 0) { return :dips_below_floor }
  if weights.any(weight => 0 < weight < lightest) { :too_light } else { none }
}

pub fn can_be_named(weights: [Kilograms], survey: Survey) -> Bool {
  // The player is never charged for an answer that isn't a possible chain.
  claim if result {
    heights = whole_heights(Cord(survey, weights), survey)
    is_possible_chain(heights, survey)
      and every at, weight in weights { load_at(heights, at) == weight }
  }

  // The right answer can always be named. Every puzzle's chain clears the floor.
  claim every chain: Chain {
    if could_be(chain, survey) and chain.clears_the_floor() and weights == chain.weights { result }
  }

  if not is_full_set(survey.commission, weights) { return false }
  cord = Cord(survey, weights)
  prove every chain: Chain {
    if could_be(chain, survey) and weights == chain.weights {
      every at, height in chain.heights {
        cord.scaled_heights[at] == height * survey.commission.span
      }
    }
  } by {
    only_the_answer_fits(chain, survey, weights, cord)
  }

  if not cord.fits(survey) or flaw_in(weights, survey) is not none { return false }
  proof counts_agree(whole_heights(cord, survey), weights, survey.commission.span)
  true
}

spec fn whole_heights(cord: Cord, survey: Survey) -> [Int] {
  cord.scaled_heights.map(height => height / survey.commission.span)
}
