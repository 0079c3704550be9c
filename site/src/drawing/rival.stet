// Lays out the rival that a lucky win's look back ends with. Its weights stand on stems, which are
// as long as it takes to clear the other numbers.
import ../rules/chain { Chain, Kilograms }
import ../rules/cord { Cord }
import ../rules/sketch { Sketch }
import ../rules/survey { Survey }
import ./lettering { Patch, lettered_patches, weight_patch, weight_size }
import ./masonry { hanging_nodes }
import ./projection { Place, Projection, floor_y }

// Two numbers whose edges are any closer read as one.
const least_edge_gap = 8.0

const usual_stem = 50.0

// The weight stands `length` above its kink, or below if that's negative.
pub data Stem { key position: Int, weight: Kilograms, kink: Place, length: F64 }

pub data RivalLayout { cord: List<Place>, stems: List<Stem> }

// The rival has these weights, and shares the stage with the chain that was named.
pub fn lay_out_rival(
  weights: [Kilograms],
  named: Chain,
  survey: Survey,
  sketch: Sketch,
) -> RivalLayout {
  projection = Projection { commission: survey.commission }
  cord = projection.places_along(Cord(survey, weights))
  loaded = List.filled_by(weights.size, at => at).filter(at => weights[at] > 0)
  taken = lettered_patches(survey, sketch, hanging_nodes(named), projection)
  var stems = List<Stem>()
  for i, length in stem_lengths(loaded.map(at => cord[at]), taken) {
    position = loaded[i]
    stems.push(Stem { position, weight: weights[position], kink: cord[position], length })
  }

  RivalLayout { cord, stems }
}

// Each weight keeps clear of those before it too. Where no stem leaves enough room, it takes the
// one that leaves most.
fn stem_lengths(kinks: [Place], take taken: List<Patch>) -> List<F64> {
  var lengths = List<F64>()
  for kink in kinks {
    choices = stems_from(kink)
    length = choices.first_where(
      choice => room_at(kink.offset(0.0, -choice), taken) >= least_edge_gap
    )
      else choices.max_by(choice => room_at(kink.offset(0.0, -choice), taken))
      else panic("the stage is taller than a stem")
    taken.push(weight_patch(kink.offset(0.0, -length)))
    lengths.push(length)
  }

  lengths
}

// The stems that keep a weight between the top of the stage and the floor, with the best first.
fn stems_from(kink: Place) -> List<F64> {
  upward = List.filled_by(90, i => usual_stem + 5.0 * F64(i))
  (upward + upward.map(length => -length)).filter(
    length => weight_size / 2.0 < kink.y - length < floor_y - weight_size / 2.0
  )
}

fn room_at(center: Place, taken: [Patch]) -> F64 {
  taken.map(patch => patch.gap_to(weight_patch(center))).min() else least_edge_gap
}
