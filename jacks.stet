// Cords, and the jacks that they join. A module is known by its position in its patch.

pub type Output { internal module: Size }

// Every module has two inputs.
pub type Side = first | second
pub type Input { internal module: Size, internal side: Side }

Output is Equal
Input is Equal

pub data Cord { from: Output, to: Input }
