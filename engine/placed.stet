// Cords as the engine sees them. Here a module is known by its position in its patch.

import ../jacks { Side }

pub data Output { module: Size }
pub data Input { module: Size, side: Side }
pub data Cord { from: Output, to: Input }
