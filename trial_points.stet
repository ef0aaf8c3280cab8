// Arbitrary values for the parameters, for a guess at what a constant does. They're the same each
// time, so an answer never depends on luck.

import random { Rng }

pub type Spread =
  // Each value is between -3 and 3.
  | either_sign
  // It's the same, except that the first point is all positive, since a root or a logarithm may
  // have no value elsewhere.
  | positive_first
  // Some points are all near 1, and in others one parameter far outweighs another.
  | positive

// Each point has a value for each name.
pub type TrialPoints { names: Set<Text>, spread: Spread, count: Size, drawn: Size = 0, rng: Rng }

pub fn TrialPoints.new(names: [Text], spread: Spread, count: Size) -> TrialPoints {
  TrialPoints { names: Set.of(names), spread, count, rng: random.new(1) }
}

pub TrialPoints is Iterator {
  fn next(edit self) -> Map<Text, F64>? {
    if @drawn == @count { return none }

    var values = Map<Text, F64>()
    for name in @names { values[name] = @spread.value(@rng.float(), @drawn) }
    @drawn += 1
    values
  }
}

// Takes a random share from 0 to 1, and the point's position.
fn Spread.value(self, share: F64, position: Size) -> F64 {
  match self {
    :positive_first if position == 0 => 3.0 * share
    :either_sign | :positive_first => 6.0 * share - 3.0
    :positive => F64(2).pow((2.0 * share - 1.0) * F64(1 << (position % 9)))
  }
}
