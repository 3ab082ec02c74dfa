// Nodes, edges, turns and places are numbered in 32 bits, which allows for millions of modules and
// cords. Each change plans the whole patch again, so building one that large would take months.

pub fn too_large() -> never { panic("the patch has too many modules and cords") }

pub fn to_u32(number: Int) -> u32 { u32.of(number) else too_large() }
