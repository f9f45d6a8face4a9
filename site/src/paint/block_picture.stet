// Draws the whole block on its table.
import browser
import ../rules/judge { Seam }
import ../rules/side { Side }
import ../space/vector { Vector }
import ./confetti { paint_confetti }
import ./die_picture { paint_die }
import ./guess_picture
import ./pen { Pen }
import ./scene { Scene }
import ./seam_picture { Label }
import ./slot_picture
import ./table_picture

type Part = slot(Int) | thread(Seam) | compass_point(Side)

pub fn paint_block(pen: Pen, scene: Scene) {
  layout = scene.layout
  table_picture.paint_table(pen, layout)
  for (part, _) in parts_of(scene).sorted_by(((_, place)) => layout.camera.nearness(place)) {
    match part {
      :slot(slot) => paint_slot(pen, scene, slot)
      :thread(seam) => seam_picture.paint_thread(pen, layout, seam)
      :compass_point(side) => table_picture.paint_compass_point(pen, layout, side)
    }
  }

  if scene.focus is :slot(slot) { show_through(pen, scene, slot) }

  // The signs go over everything, so that no die can hide one.
  labels = if scene.is_open() { scene.labels() } else { [] }
  badges = scene.badges(labels)
  for badge in badges { guess_picture.paint_leaders(pen, layout, badge) }
  for slot in scene.hopeless_slots {
    slot_picture.paint_warning(pen, layout.camera, layout.centers[slot])
  }

  paint_labels(pen, scene, labels)
  for badge in badges { guess_picture.paint_badge(pen, badge) }
  if scene.motion.cheer > 0.0 {
    reach = layout.table_radius * layout.camera.scale
    paint_confetti(pen, layout.camera, reach, 1.0 - scene.motion.cheer)
  }
}

// The chosen slot has to be plain from any angle. A die that's in full view already has its halo.
fn show_through(pen: Pen, scene: Scene, slot: Int) {
  hidden_sides = scene.layout.hidden_sides(scene.board, slot)
  if scene.board.occupants[slot] is none or not hidden_sides.is_empty() {
    slot_picture.paint_outline(pen, scene.layout.camera, scene.layout.centers[slot], hidden_sides)
  }
}

fn paint_labels(pen: Pen, scene: Scene, labels: [Label]) {
  pen.global_alpha = scene.motion.openness
  for label in labels { seam_picture.paint_leader(pen, scene.layout, label) }
  for label in labels { seam_picture.paint_label(pen, scene.layout.camera, label) }
  pen.global_alpha = 1
}

// The things that can hide one another, and where they are. They're painted from back to front.
fn parts_of(scene: Scene) -> List<(Part, Vector)> {
  var parts = List<(Part, Vector)>()
  for slot, center in scene.layout.centers { parts.push((:slot(slot), center)) }
  for side in table_picture.compass {
    parts.push((:compass_point(side), table_picture.compass_place(scene.layout, side)))
  }

  if scene.is_open() {
    for seam in scene.seams {
      parts.push((:thread(seam), seam_picture.middle_of(scene.layout, seam)))
    }
  }

  parts
}

fn paint_slot(pen: Pen, scene: Scene, slot: Int) {
  (camera, center) = (scene.layout.camera, scene.layout.centers[slot])
  if scene.die_in(slot) is some(picture) { return paint_die(pen, camera, picture) }
  slot_picture.paint_frame(pen, camera, center, scene.look(slot), scene.lit_side(slot))
  if not scene.hopeless_slots.has(slot) {
    slot_picture.paint_marker(pen, camera, center, scene.look(slot))
  }
}
