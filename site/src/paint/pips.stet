// How each number looks. The canvas and the markup both go by this.
import ../rules/die { Pips }
import ../space/vector { Point }

// Each number has a color of its own, as on dominoes, so that matches are easy to spot.
pub table color(pips: Pips) -> Literal {
  0    => "#77726a"
  1    => "#d3202f"
  2    => "#15803d"
  3    => "#1d5bd8"
  4    => "#d96500"
  5    => "#8232c4"
  6    => "#00838f"
  7    => "#d42a93"
  8    => "#7a4e12"
  else => "#1c1f26"
}

table pattern(pips: Pips) -> Str {
  0    => "........."
  1    => "....o...."
  2    => "..o...o.."
  3    => "..o.o.o.."
  4    => "o.o...o.o"
  5    => "o.o.o.o.o"
  6    => "o.oo.oo.o"
  7    => "o.ooooo.o"
  8    => "oooo.oooo"
  else => "ooooooooo"
}

// Where the pips are, from the middle of a face that's 1 across.
pub fn spots(pips: Pips) -> List<Point> {
  var found = List<Point>()
  for at, mark in pattern(pips).bytes {
    if mark == 'o' {
      found.push(Point { x: F64(at % 3 - 1), y: F64(at / 3 - 1) } * 0.235)
    }
  }

  found
}

pub fn radius(pips: Pips) -> F64 {
  if pips == 1 { 0.125 } else { 0.085 }
}

test "a face has as many spots as pips" {
  pips = each(0..=9)
  expect spots(pips).size == pips
}
