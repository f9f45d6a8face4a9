// Draws the whole block on its table.
import browser
import ../game/play { Focus }
import ../rules/board { Board }
import ../rules/side { Side }
import ../space/layout { Layout }
import ../space/rotation { Rotation }
import ../space/vector { Vector }
import ./die_picture { DiePicture, paint_die }
import ./pen { Pen }
import ./slot_picture { SlotLook, paint_empty_slot }
import ./table_picture

pub data Scene { board: Board, layout: Layout, focus: Focus, pointed_slot: Int? }

type Part = slot(Int) | compass_point(Side)

pub fn paint_block(pen: Pen, scene: Scene) {
  table_picture.paint_table(pen, scene.layout)
  for (part, _) in scene.parts().sorted_by(((_, place)) => scene.layout.camera.nearness(place)) {
    match part {
      :slot(slot) => paint_slot(pen, scene, slot)
      :compass_point(side) => table_picture.paint_compass_point(pen, scene.layout, side)
    }
  }
}

// The things that can hide one another, and where they are. They're painted from back to front.
fn Scene.parts(self) -> List<(Part, Vector)> {
  var parts = List<(Part, Vector)>()
  for slot, center in @layout.centers { parts.push((:slot(slot), center)) }
  for side in table_picture.compass {
    parts.push((:compass_point(side), table_picture.compass_place(@layout, side)))
  }

  parts
}

fn paint_slot(pen: Pen, scene: Scene, slot: Int) {
  Scene { board, layout, .. } = scene
  center = layout.centers[slot]
  if board.occupants[slot] is some(die) {
    paint_die(pen, layout.camera, DiePicture {
      ..scene.die_at(die, center),
      material: if board.is_fixed[slot] { :stone } else { :ivory },
      halo: scene.halo(slot),
    })
  } else if scene.focus is :hand(die) and scene.pointed_slot == slot {
    // This shows how the die in the hand would look there.
    pen.global_alpha = 0.8
    paint_die(pen, layout.camera, DiePicture { ..scene.die_at(die, center), edge: 0.84 })
    pen.global_alpha = 1
  } else {
    paint_empty_slot(pen, layout.camera, center, scene.look(slot))
  }
}

fn Scene.die_at(self, die: Int, center: Vector) -> DiePicture {
  DiePicture { die: @board.puzzle.dice[die], rotation: Rotation.of(@board.poses[die]), center }
}

fn Scene.halo(self, slot: Int) -> Literal? {
  if @focus == :slot(slot) { return "#ffc233" }
  if @pointed_slot == slot { "#ffffff" } else { none }
}

fn Scene.look(self, slot: Int) -> SlotLook {
  if @focus == :slot(slot) { return :chosen }
  if @pointed_slot == slot { :pointed } else { :plain }
}
