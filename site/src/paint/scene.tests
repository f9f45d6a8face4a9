import ../puzzles/dealer
import ../puzzles/levels { Level }
import ../puzzles/muddles { telling_muddles }
import ../rules/model { Model }
import ../rules/orientation { upright }
import ../rules/samples { step_with }
import ../space/camera { Angle }
import ../space/vector { Point }

// The finished step, but with its east die spun so that its north face is against the first die.
fn spoiled_step(is_open: Bool, lit_wall: Side?) -> Scene {
  var board = step_with([0, 1, 2])
  board.orient(1, upright.rolled(:top))
  scene_of(board, is_open, lit_wall)
}

fn scene_of(board: Board, is_open: Bool, lit_wall: Side?) -> Scene {
  Scene {
    board,
    seams: judge.seams(board),
    hopeless_slots: [],
    lit_wall,
    layout: Layout(board.puzzle.shape, Angle {}, 1.0, Point { x: 600.0, y: 400.0 }),
    motion: Motion.at_rest(board, Angle {}, is_open),
    focus: :nothing,
    pointed_slot: none,
  }
}

// For each slot, the die's own faces that have a tint.
fn tinted(scene: Scene) -> List<List<Side>> {
  [0, 1, 2].map(slot => {
    picture = scene.die_in(slot) else panic("the step is full")
    Side.all.filter(face => picture.tints[Int(face)] is not none)
  })
}

test "just the faces that disagree are tinted, once the block is open" {
  expect tinted(spoiled_step(true, none)) == [[:east], [:north], []]
  expect tinted(spoiled_step(false, none)) == [[], [], []]
}

test "a lit wall tints just the faces that count toward it" {
  expect tinted(spoiled_step(false, :east)) == [[], [:south], [:east]]
}

test "on every level, the tinted faces are those that the model says disagree" {
  for board in telling_muddles(dealer.deal(each(Level.all), 1)) {
    (scene, plain) = (scene_of(board, true, none), Model.of(board))
    for slot, occupant in board.occupants {
      die = occupant else continue
      picture = scene.die_in(slot) else panic("the slot has a die")
      clashes = plain.clashes(slot, plain.block[slot] else panic("the slot has a die"))
      for side in Side.all {
        is_tinted = picture.tints[Int(board.poses[die].face_toward(side))] is not none
        expect is_tinted == (plain.neighbors[slot][Int(side)] is some(other) and clashes.has(other))
      }
    }
  }
}
