// A fountain of loose pips, for a block that has just been finished.
import browser
import ../space/camera { Camera }
import ../space/vector { Point, Vector }
import ./pen { Pen, fill_circle }
import ./pips

// `progress` goes from 0 to 1. Each pip's flight depends only on that, so none has to be stored.
pub fn paint_confetti(pen: Pen, camera: Camera, reach: F64, progress: F64) {
  source = camera.project(Vector {})
  pen.global_alpha = min(4.0 * (1.0 - progress), 1.0)
  for pip in 0..120 {
    heading = (scatter(pip, 0.618) - 0.5) * 2.6
    speed = 1.6 + 3.0 * scatter(pip, 0.755)
    thrown = Point { x: heading.sin(), y: -heading.cos() } * (speed * progress.pow(0.7) * 0.55)
    place = source + (thrown + Point { y: 2.2 * progress * progress }) * reach
    radius = 3.0 + 4.0 * scatter(pip, 0.57)
    fill_circle(pen, place, radius + 1.5, "#f8f2e1")
    fill_circle(pen, place, radius, pips.color(1 + pip % 7))
  }

  pen.global_alpha = 1
}

// Multiples of an awkward fraction spread evenly between 0 and 1, in no order that the eye can see.
fn scatter(pip: Int, step: F64) -> F64 { (F64(pip) * step).floor_mod(1.0) }
