import json { Json }

// The blocks that there are to build, in order. `Shape.new` says how to read a plan.
// A level starts with at least `givens` dice in place, and `wrong_moves` limits how much trial it
// takes.
pub table Level | title: Str  | givens: Int | wrong_moves: Int | plan: Str {
  corner        | "Corner"    | 7           | 0                | "##/## ##/##"
  step          | "Step"      | 1           | 0                | "## #."
  slab          | "Slab"      | 1           | 0                | "##/##"
  stairs        | "Stairs"    | 2           | 1                | "### ##. #.."
  arch          | "Arch"      | 3           | 1                | "#.# #.# ###"
  cube          | "Cube"      | 3           | 0                | "##/## ##/##"
  podium        | "Podium"    | 2           | 2                | "###/### .#./.#."
  staircase     | "Staircase" | 4           | 2                | "###/### ##./##. #../#.."
  gatehouse     | "Gatehouse" | 6           | 4                | "#.#/#.# #.#/#.# ###/###"
  ziggurat      | "Ziggurat"  | 5           | 5                | "###/###/### ##./##./... #../.../..."
  viaduct       | "Viaduct"   | 7           | 7                | "#.#.#/#.#.# #####/#####"
  monolith      | "Monolith"  | 12          | 8                | "###/###/### ###/###/### ###/###/###"
}

pub Level is Json

pub fn Level.number(self) -> Int { Int(self) + 1 }

pub fn Level.next(self) -> Level? { Level.all.get(Int(self) + 1) }
