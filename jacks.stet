// Cords, and the jacks that they join.

import splitmix

// `number` counts the modules that its patch was given before it, so a patch never repeats an id.
// `stamp` is a hash of how they and it were set when they were added, which tells it from the
// module with the same number in another patch.
pub data ModuleId { number: Int, stamp: u64 }

pub const speaker_id = ModuleId { number: 0, stamp: 0 }

pub type Output { internal module: ModuleId }

// Every module has two inputs.
pub type Side = first | second
pub type Input { internal module: ModuleId, internal side: Side }

Output is Equal
Input is Equal

pub data Cord { from: Output, to: Input }

// Becomes the id of the next module, which is added with these settings.
pub fn ModuleId.advance(edit self, settings: [Int]) {
  for setting in settings {
    @stamp = splitmix.mix(@stamp +% splitmix.increment) ^ u64.wrap(setting)
  }

  @stamp = splitmix.mix(@stamp)
  @number += 1
}
