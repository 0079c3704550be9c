import codec
import sha256

// This works in newtons and meters, as a textbook would, and shares no arithmetic with the game.
fn textbook_height(chain: Chain, position: Int) -> F64 {
  gravity = 9.81
  meters_a_step = F64(chain.commission.step()) / 100.0
  span = F64(chain.commission.span) * meters_a_step
  x = F64(position) * meters_a_step
  var moment = 0.0
  for at, weight in chain.weights {
    load_x = F64(at) * meters_a_step
    moment += F64(weight) * gravity * min(x, load_x) * (span - max(x, load_x)) / span
  }

  (left, right) = (F64(chain.heights[0]), F64(chain.heights[chain.commission.span]))
  sag = moment / (F64(chain.commission.pull) * gravity)
  left + (right - left) * x / span - sag * 100.0
}

fn degrees_turned(chain: Chain, at: Int) -> F64 {
  step = F64(chain.commission.step())
  before = (F64(chain.heights[at] - chain.heights[at - 1]) / step).atan()
  after = (F64(chain.heights[at + 1] - chain.heights[at]) / step).atan()
  (after - before) * 57.29578
}

test "every puzzle has a chain that obeys statics, clears the floor and has plain kinks" {
  set_time_limit(120s)
  commission = each(Commission.all)
  for number in 1..=chains_per_commission {
    chain = Puzzle { commission, number }.chain()
    for at, height in chain.heights {
      expect (textbook_height(chain, at) - F64(height)).abs() < 0.000001
      expect 5 <= height <= commission.ceiling()
      if chain.weights[at] == 0 { continue }
      expect degrees_turned(chain, at) > 8.0
      expect 2 <= at <= commission.span - 2 and chain.weights[at + 1] == 0
    }
  }
}

// A digest of every weight and height of a commission's chains, in the order of their numbers.
fn fingerprint(commission: Commission) -> Text {
  var listing = ""
  for number in 1..=999 {
    chain = Puzzle { commission, number }.chain()
    for at, height in chain.heights { listing.add("{chain.weights[at]}:{height} ") }
    listing.add("\n")
  }

  codec.hex(sha256.sha256(listing)[..8])
}

// Saved games and links hold only the number, so if this fails, some now open another chain. The
// cause may be a change to the hints, which `is_fair` consults, or to std's random numbers. Don't
// paste in the new digest.
test "every one of the 5,994 puzzles keeps its chain" {
  set_time_limit(120s)
  (commission, pinned) = each(
    (Commission.gate, "960e113be9fe76be"),
    (Commission.footbridge, "dde4894f7cf40408"),
    (Commission.cloister, "e54777b41df912db"),
    (Commission.aqueduct, "63570ddda78eaf2c"),
    (Commission.citadel, "cbaf4a68f3ade22a"),
    (Commission.cathedral, "7d2e31e583e9b9bd"),
  )
  expect fingerprint(commission) == pinned
}

// New chain draws numbers until it finds one with other hooks that isn't among the 100 saved games.
test "whatever the hooks, over half of a commission's puzzles have other ones" {
  set_time_limit(120s)
  commission = each(Commission.all)
  var counts = Map<(Int, Int), Int>()
  for number in 1..=999 {
    counts.get_or_insert(Game(Puzzle { commission, number }.chain()).survey.hooks(), 0) += 1
  }

  expect counts.all((_, count) => count < 499)
}
