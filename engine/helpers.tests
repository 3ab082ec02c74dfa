import ./placed { Cord, Input, Output }
import ./wiring { Wiring }

pub fn cord_between(from: Size, to: Size) -> Cord {
  Cord { from: Output { module: from }, to: Input { module: to, side: :first } }
}

// Plugs in a cord for each pair, from the first module of the pair to the second.
pub fn wired(module_count: Size, pairs: [(Int, Int)]) -> Wiring {
  var built = Wiring()
  for _ in 0..module_count { built.add_module() }
  for (from, to) in pairs { built.plug(cord_between(from, to)) }
  built
}
