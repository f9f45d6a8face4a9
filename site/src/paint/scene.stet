// Decides how each slot of the block should look.
import ../game/play { Focus }
import ../rules/board { Board }
import ../rules/judge { Seam }
import ../rules/side { Side }
import ../space/layout { Layout }
import ../space/motion { Motion }
import ../space/patch { Patch, spread_out }
import ../space/vector { toward }
import ./die_picture { DiePicture }
import ./guess_picture { Badge }
import ./seam_picture { Label }
import ./slot_picture { SlotLook }

pub data Scene {
  board: Board,
  seams: List<Seam>,
  hopeless_slots: List<Int>,
  guessed_slots: List<Int> = [],  // In the order that they were guessed.
  lit_wall: Side?,
  layout: Layout,
  motion: Motion,
  focus: Focus,
  pointed_slot: Int?,
}

pub fn Scene.is_open(self) -> Bool { @motion.openness > 0.05 }

// The die that's in a slot, or a preview of the one in the hand if that's aimed at it.
pub fn Scene.die_in(self, slot: Int) -> DiePicture? {
  if @board.occupants[slot] is some(die) { return @placed_die(die, slot) }
  :hand(held) = @focus else return none
  if @pointed_slot != slot { return none }
  DiePicture { ..@plain_die(held, slot), edge: 0.84, opacity: 0.85 }
}

fn Scene.plain_die(self, die: Int, slot: Int) -> DiePicture {
  DiePicture {
    die: @board.puzzle.dice[die],
    rotation: @motion.dice[die].rotation,
    center: @layout.centers[slot],
  }
}

fn Scene.placed_die(self, die: Int, slot: Int) -> DiePicture {
  var picture = @plain_die(die, slot)
  landing = max(@motion.dice[die].landing, 0.0)
  picture.center += toward(:top) * (0.7 * (1.0 - landing * landing))
  picture.opacity = min(landing * 3.0, 1.0)

  // A die shrinks while it rolls, so that its corners clear its neighbors.
  picture.edge /= picture.rotation.reach().sqrt()
  if @board.is_fixed[slot] { picture.material = :stone }
  picture.halo = @halo(slot)
  for side in Side.all {
    picture.tints[Int(@board.poses[die].face_toward(side))] = @tint(slot, side)
  }

  picture
}

fn Scene.halo(self, slot: Int) -> Literal? {
  if @focus == :slot(slot) { return "#ffc233" }
  if @pointed_slot == slot { "#ffffff" } else { none }
}

// The face of this slot that's part of the lit wall, if it has one.
pub fn Scene.lit_side(self, slot: Int) -> Side? {
  side = try @lit_wall
  if @board.puzzle.shape.is_exposed(slot, side) { side } else { none }
}

fn Scene.tint(self, slot: Int, side: Side) -> Literal? {
  if @lit_side(slot) == side { return "rgb(60 190 255 / 0.4)" }
  disagrees = @seams.any(seam => not seam.agrees() and seam.joins(slot, side))
  if disagrees and @is_open() { "rgb(255 60 70 / 0.42)" } else { none }
}

fn Scene.warning_patches(self) -> List<Patch> {
  @hopeless_slots.map(slot => slot_picture.warning_patch(@layout.camera, @layout.centers[slot]))
}

// A label for each pair of faces that disagree, clear of the warning signs.
pub fn Scene.labels(self) -> List<Label> {
  seams = @seams.filter(seam => not seam.agrees())
  wanted = seams.map(seam => seam_picture.label_patch(@layout, seam))
  patches = spread_out(wanted, @warning_patches(), @layout.canvas)
  List.filled_by(seams.size, at => Label { seam: seams[at], patch: patches[at] })
}

// A badge for each guess, clear of the warning signs and the labels that are showing.
pub fn Scene.badges(self, labels: [Label]) -> List<Badge> {
  wanted = @guessed_slots.map(slot => guess_picture.badge_patch(@layout, slot))
  patches = spread_out(wanted, @warning_patches() + labels.map(it => it.patch), @layout.canvas)
  List.filled_by(patches.size, at => Badge {
    number: at + 1,
    slot: @guessed_slots[at],
    patch: patches[at],
  })
}

pub fn Scene.look(self, slot: Int) -> SlotLook {
  if @focus == :slot(slot) { return :chosen }
  if @pointed_slot == slot { return :pointed }
  if @hopeless_slots.has(slot) { :hopeless } else { :plain }
}
