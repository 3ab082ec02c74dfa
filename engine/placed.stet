// Cords as the engine sees them. Here a module is known by its position in its patch.

import ../jacks { Side }

pub data Output { module: Size }
pub data Input { module: Size, side: Side }
pub data Cord { from: Output, to: Input }

pub fn Cord.touches(self, module: Size) -> Bool { @from.module == module or @to.module == module }

// The two cords that replace this one when a module is spliced in.
pub fn Cord.into(self, module: Size) -> Cord { Cord { ..self, to: Input { module, side: :first } } }
pub fn Cord.out_of(self, module: Size) -> Cord { Cord { ..self, from: Output { module } } }

// The same cord, once two modules have traded positions.
pub fn Cord.swapped(self, one: Size, other: Size) -> Cord {
  Cord {
    from: Output { module: swapped(@from.module, one, other) },
    to: Input { module: swapped(@to.module, one, other), side: @to.side },
  }
}

pub fn swapped(module: Size, one: Size, other: Size) -> Size {
  if module == one { other } else if module == other { one } else { module }
}
