// Games that are part way through, with some mistakes, on blocks of every size.
import random
import ../rules/board { Board }
import ../rules/fit
import ../rules/judge
import ../rules/model { Model }
import ../rules/orientation { orientations }
import ../rules/side { Side }
import ./dealer { Deal }
import ./levels { Level }

// Each loose slot is left empty, or gets its own die, or gets a die that's turned at random.
pub fn muddle(dealt: Deal, seed: Int) -> Board {
  var rng = random.new(seed), board = copy dealt.start
  (in_ten_filled, in_ten_wrong) = (rng.between(2, 10), rng.between(0, 4))
  for slot in dealt.start.empty_slots() {
    if rng.below(10) >= in_ten_filled { continue }
    right_die = dealt.answer.occupants[slot] else panic("the answer is full")
    if rng.below(10) >= in_ten_wrong {
      board.place(right_die, slot)
      board.orient(right_die, dealt.answer.poses[right_die])
    } else if rng.choice(board.tray()) is some(die) {
      board.place(die, slot)
      board.orient(die, orientations[rng.below(24)])
    }
  }

  board
}

// The things that the page has to point out on a board.
type Fault = hopeless(Int) | disagreement(Int, Int)

fn faults(board: Board) -> List<Fault> {
  plain = Model.of(board)
  plain.hopeless_slots().map(slot => Fault.hopeless(slot))
    + plain.disagreements().map(((slot, other)) => Fault.disagreement(slot, other))
}

// A page test is slow, so these are a few muddles that between them have every fault of a hundred.
pub fn telling_muddles(dealt: Deal) -> List<Board> {
  muddles = List.filled_by(100, seed => muddle(dealt, seed)).map(board => (board, faults(board)))
  var chosen = List<Board>(), seen = Set<Fault>()
  loop {
    (board, found) = muddles.max_by(it => it.1.count(fault => not seen.has(fault))) else break
    if found.all(fault => seen.has(fault)) { break }
    for fault in found { seen.add(fault) }
    chosen.push(board)
  }

  chosen
}

test "on the largest block, each loose slot is hopeless in one muddle and disagrees in another" {
  dealt = dealer.deal(:monolith, 1)
  found = telling_muddles(dealt).flat_map(faults)
  for slot in dealt.start.empty_slots() {
    expect found.has(:hopeless(slot))
    expect found.any(fault => fault is :disagreement(one, other) and (one == slot or other == slot))
  }
}

test "the judge and the search for fits agree with the model" (level: Level, seed: u16) {
  board = muddle(dealer.deal(level, 1), seed)
  plain = Model.of(board)
  expect judge.walls(board).map(it => (it.total, it.gaps))
    == Side.all.map(side => plain.wall(Int(side)))
  expect judge.disagreements(board).map(it => (it.slot, it.other)).sorted() == plain.disagreements()
  expect judge.is_solved(board) == plain.is_solved()
  expect fit.hopeless_slots(board) == plain.hopeless_slots()
  for slot in plain.empty_slots() {
    ways = fit.fits(board, slot).map(it => {
      Side.all.map(side => Int(board.puzzle.dice[it.die].shows(it.pose, side)))
    })

    expect ways.sorted() == plain.fits(slot).map(it => it.1).sorted()
  }
}
