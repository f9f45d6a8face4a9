import ../space/camera { Angle }
import ../space/vector { Point }

test "a label's numbers are in the order that their dice are seen" {
  (from_south, from_north) =
    (Camera(Angle {}, Point {}, 1.0), Camera(Angle { yaw: 3.0 }, Point {}, 1.0))
  seam = Seam { slot: 0, side: :east, other: 1, pips: 4, other_pips: 7 }
  expect label_text(from_south, seam) == "4 ≠ 7" and label_text(from_north, seam) == "7 ≠ 4"
  expect label_text(from_south, Seam { ..seam, side: :top }) == "7 ≠ 4"
}
