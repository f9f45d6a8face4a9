// The README's rules, written out plainly for the tests to compare with. It has its own rolls,
// neighbors and totals, and has to stay apart from the code that it checks.
import ./board { Board }
import ./shape { Cell }
import ./side { Side }

// Faces and walls go top, bottom, north, south, east, west, so opposite ones are side by side.
pub type Faces = List<Int>

const steps = [(0, 1, 0), (0, -1, 0), (0, 0, -1), (0, 0, 1), (1, 0, 0), (-1, 0, 0)]

pub data Model {
  neighbors: List<List<Int?>>,
  targets: List<Int>,
  block: List<Faces?>,
  tray: List<Faces>,
}

pub fn Model.of(board: Board) -> Model {
  cells = board.puzzle.shape.cells
  faces = List.filled_by(board.size(), die => Side.all.map(side => Int(board.die_shows(die, side))))
  Model {
    neighbors: cells.map(cell => steps.map(step => cell_beyond(cells, cell, step))),
    targets: Side.all.map(side => Int(board.puzzle.target(side))),
    block: board.occupants.map(occupant => occupant.map(die => faces[die])),
    tray: up_to(board.size()).filter(die => not board.occupants.has(die)).map(die => faces[die]),
  }
}

fn up_to(count: Size) -> List<Int> { List.filled_by(count, at => at) }

fn cell_beyond(cells: [Cell], from: Cell, step: (Int, Int, Int)) -> Int? {
  cells.find_where(to => (to.x - from.x, to.y - from.y, to.z - from.z) == step)
}

// The 24 ways that a die can lie: each face on top in turn, and spun four ways.
fn ways_to_lie(die: Faces) -> List<Faces> {
  var ways = List<Faces>(), faces = copy die
  for turn in 0..6 {
    for _ in 0..4 {
      ways.push(faces)
      faces = [0, 1, 4, 5, 3, 2].map(from => faces[from])
    }

    tip = if turn % 2 == 0 { [3, 2, 0, 1, 4, 5] } else { [5, 4, 2, 3, 0, 1] }
    faces = tip.map(from => faces[from])
  }

  ways
}

expect Set.of(ways_to_lie([1, 6, 5, 2, 3, 4])).size == 24

// The pips that a wall shows, and how many of its faces have no die.
pub fn Model.wall(self, side: Int) -> (Int, Int) {
  var total = 0, gaps = 0
  for slot, occupant in @block {
    if @neighbors[slot][side] is not none { continue }
    if occupant is some(faces) { total += faces[side] } else { gaps += 1 }
  }

  (total, gaps)
}

// The slots whose dice would disagree with these faces in this slot.
pub fn Model.clashes(self, slot: Int, faces: Faces) -> List<Int> {
  up_to(6).filter_map(side => {
    other = try @neighbors[slot][side]
    if (try @block[other])[side ^ 1] != faces[side] { other } else { none }
  })
}

// Each die of the tray that fits an empty slot, by its place in the tray, with how it would lie.
pub fn Model.fits(self, slot: Int) -> List<(Int, Faces)> {
  walls = up_to(6).filter(side => @neighbors[slot][side] is none).map(side => (side, @wall(side)))
  var found = List<(Int, Faces)>()
  for at, die in @tray {
    for faces in ways_to_lie(die) {
      is_within_reach = walls.all(((side, (total, gaps))) => {
        total + faces[side] <= @targets[side] <= total + faces[side] + 9 * (gaps - 1)
      })

      if is_within_reach and @clashes(slot, faces).is_empty() { found.push((at, faces)) }
    }
  }

  found
}

pub fn Model.empty_slots(self) -> List<Int> {
  up_to(@block.size).filter(slot => @block[slot] is none)
}

pub fn Model.hopeless_slots(self) -> List<Int> {
  @empty_slots().filter(slot => @fits(slot).is_empty())
}

// Each pair of slots whose dice disagree, with the lower slot first.
pub fn Model.disagreements(self) -> List<(Int, Int)> {
  var found = List<(Int, Int)>()
  for slot, occupant in @block {
    for other in @clashes(slot, occupant else continue).sorted() {
      if slot < other { found.push((slot, other)) }
    }
  }

  found
}

pub fn Model.is_solved(self) -> Bool {
  @disagreements().is_empty() and up_to(6).all(side => @wall(side) == (@targets[side], 0))
}

// Every way to finish the block, however long they take to find.
pub fn Model.solutions(self) -> List<List<Faces?>> {
  slot = @empty_slots().min_by(it => @fits(it).size) else {
    return if @is_solved() { [@block] } else { [] }
  }

  @fits(slot).flat_map(((at, faces)) => {
    var next = copy self
    next.tray.remove(at)
    next.block[slot] = faces
    next.solutions()
  })
}
