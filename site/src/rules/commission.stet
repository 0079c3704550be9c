// The arches that the architect has been asked for, from the easiest to the hardest.

// Positions run from 0, at the left hook, to `span` at the right one. `pull` is the chain's
// horizontal tension, in kilograms.
pub table Commission | title: Str   | weight_count: Int | span: Int | pull: Int {
  gate               | "Gate"       | 1                 | 12        | 5
  footbridge         | "Footbridge" | 2                 | 16        | 5
  cloister           | "Cloister"   | 3                 | 20        | 6
  aqueduct           | "Aqueduct"   | 4                 | 22        | 8
  citadel            | "Citadel"    | 5                 | 24        | 10
  cathedral          | "Cathedral"  | 6                 | 28        | 10
}

// The distance between neighboring positions, in centimeters. A weight changes a chain's gradient
// by weight / pull, so with this spacing each kilogram adds exactly one centimeter a step.
pub fn Commission.step(self) -> Int { @pull }

// The height of the higher hook, in centimeters, which is half the distance between the hooks.
pub fn Commission.ceiling(self) -> Int { @span * @step() / 2 }

// Two points fix each stretch, and the hooks are two points for nothing.
pub fn Commission.par(self) -> Int { 2 * @weight_count }

pub fn Commission.next(self) -> Commission? { Commission.all.get(Int(self) + 1) }

pub fn Commission.is_between_hooks(self, position: Int) -> Bool { 0 < position < @span }
