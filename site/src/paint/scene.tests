import ../puzzles/dealer
import ../puzzles/levels { Level }
import ../puzzles/muddles { muddle, telling_muddles }
import ../rules/model { Model }
import ../rules/orientation { upright }
import ../rules/samples { step_with }
import ../space/camera { Angle }
import ../space/layout { exploded_spacing }
import ../space/patch { Patch }
import ../space/vector { Point, Vector }

// The finished step, but with its east die spun so that its north face is against the first die.
fn spoiled_step(is_open: Bool, lit_wall: Side?) -> Scene {
  var board = step_with([0, 1, 2])
  board.orient(1, upright.rolled(:top))
  scene_of(board, is_open, lit_wall)
}

fn scene_of(board: Board, is_open: Bool, lit_wall: Side?) -> Scene {
  Scene {
    board,
    seams: judge.seams(board),
    hopeless_slots: [],
    lit_wall,
    layout: Layout(board.puzzle.shape, Angle {}, 1.0, Point { x: 600.0, y: 400.0 }),
    motion: Motion.at_rest(board, Angle {}, is_open),
    focus: :nothing,
    pointed_slot: none,
  }
}

// For each slot, the die's own faces that have a tint.
fn tinted(scene: Scene) -> List<List<Side>> {
  [0, 1, 2].map(slot => {
    picture = scene.die_in(slot) else panic("the step is full")
    Side.all.filter(face => picture.tints[Int(face)] is not none)
  })
}

test "just the faces that disagree are tinted, once the block is open" {
  expect tinted(spoiled_step(true, none)) == [[:east], [:north], []]
  expect tinted(spoiled_step(false, none)) == [[], [], []]
}

test "a lit wall tints just the faces that count toward it" {
  expect tinted(spoiled_step(false, :east)) == [[], [:south], [:east]]
}

test "on every level, the tinted faces are those that the model says disagree" {
  for board in telling_muddles(dealer.deal(each(Level.all), 1)) {
    (scene, plain) = (scene_of(board, true, none), Model.of(board))
    for slot, occupant in board.occupants {
      die = occupant else continue
      picture = scene.die_in(slot) else panic("the slot has a die")
      clashes = plain.clashes(slot, plain.block[slot] else panic("the slot has a die"))
      for side in Side.all {
        is_tinted = picture.tints[Int(board.poses[die].face_toward(side))] is not none
        expect is_tinted == (plain.neighbors[slot][Int(side)] is some(other) and clashes.has(other))
      }
    }
  }
}

test "on any screen and from any angle, each disagreement has a label that's all in sight" (
  level: Level,
  seed: u16,
  yaw: u8,
  pitch: i8,
  wider: u8,
  taller: u8,
) {
  board = muddle(dealer.deal(level, 1), seed)
  angle = Angle { yaw: 0.58 + F64(yaw) / 10.0, pitch: F64(pitch) / 102.0 }
  check_labels(board, angle, smallest_canvas + Point { x: F64(wider), y: F64(taller) } * 3.0)
}

test "the smallest screen has room for the labels when every loose die is wrong" {
  var board = dealer.deal(each(Level.all), 1).start
  for slot in board.empty_slots() { board.place(board.tray()[0], slot) }
  for yaw in 0..16 {
    for pitch in [-1.25, 0.0, 0.5, 1.25] {
      check_labels(board, Angle { yaw: 0.4 * F64(yaw), pitch }, smallest_canvas)
    }
  }
}

// This is in a window that's 320 pixels wide and 640 high.
pub const smallest_canvas = Point { x: 254.0, y: 200.0 }

pub fn exploded(board: Board, layout: Layout) -> Scene {
  Scene { ..scene_of(board, true, none), layout, hopeless_slots: Model.of(board).hopeless_slots() }
}

fn check_labels(board: Board, angle: Angle, canvas: Point) {
  (plain, layout) = (Model.of(board), Layout(board.puzzle.shape, angle, exploded_spacing, canvas))
  guessed_slots = board.puzzle.shape.slots().filter(slot => board.can_change(slot)).reversed()
  scene = Scene { ..exploded(board, layout), guessed_slots }
  labels = scene.labels()
  expect labels.map(it => (it.seam.slot, it.seam.other)).sorted() == plain.disagreements()

  var others = scene.hopeless_slots.map(
    slot => slot_picture.warning_patch(layout.camera, layout.centers[slot])
  )
  for label in labels {
    expect is_in_sight(label.patch, others, canvas)

    // It's between its two dice, unless it wouldn't be in sight there.
    between = (layout.centers[label.seam.slot] + layout.centers[label.seam.other]) / 2.0
    home = Patch { ..label.patch, middle: layout.camera.project(between) }
    expect label.patch == home or not is_in_sight(home, others, canvas)
    others.push(label.patch)
  }

  // With every loose slot guessed, each badge is in sight too, and at its slot's nearest corner if
  // it can be.
  badges = scene.badges(labels)
  expect badges.size == guessed_slots.size
  for at, badge in badges {
    expect badge.number == at + 1 and is_in_sight(badge.patch, others, canvas)
    corner = layout.centers[guessed_slots[at]] + nearest_corner(layout)
    home = Patch { ..badge.patch, middle: layout.camera.project(corner) }
    expect badge.patch == home or not is_in_sight(home, others, canvas)
    others.push(badge.patch)
  }
}

fn nearest_corner(layout: Layout) -> Vector {
  Vector { x, y, z } = layout.camera.to_viewer
  Vector { x: half_toward(x), y: half_toward(y), z: half_toward(z) }
}

fn half_toward(along: F64) -> F64 {
  if along > 0.0 { 0.5 } else { -0.5 }
}

fn is_in_sight(patch: Patch, others: [Patch], canvas: Point) -> Bool {
  Patch { middle, size } = patch
  size.x / 2.0 <= middle.x <= canvas.x - size.x / 2.0
    and size.y / 2.0 <= middle.y <= canvas.y - size.y / 2.0
    and others.all(other => {
      (apart, needed) = (other.middle - middle, (other.size + size) / 2.0)
      apart.x.abs() >= needed.x or apart.y.abs() >= needed.y
    })
}
