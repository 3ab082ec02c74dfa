// Cords, and the jacks that they join. A module is known by its position in its patch.

import splitmix

// A hash of how a patch was built, as far as one of its modules. It tells that module's jacks from
// those at the same position in another patch.
pub type Stamp = u64

pub type Output { internal module: Size, internal stamp: Stamp }

// Every module has two inputs.
pub type Side = first | second
pub type Input { internal module: Size, internal stamp: Stamp, internal side: Side }

Output is Equal
Input is Equal

pub data Cord { from: Output, to: Input }

pub fn next_stamp(previous: Stamp, settings: [Int]) -> Stamp {
  var stamp = previous
  for setting in settings {
    stamp = splitmix.mix(stamp +% splitmix.increment) ^ u64.wrap(setting)
  }

  splitmix.mix(stamp)
}
