// Makes up a finished block, from which a puzzle is then taken apart.
import random { Rng }
import ../rules/die { Die, Pips, most_pips }
import ../rules/orientation { upright }
import ../rules/shape { Shape }
import ../rules/side { Side }

// The pips have wandered from face to face, but a die still has as many as an ordinary one.
pub const pips_on_a_die = 21

const tries_for_a_die = 400

// Returns an upright die for each slot, or none if the first dice left a later one no numbering.
pub fn number_block(shape: Shape, edit rng: Rng) -> List<Die>? {
  claim if result is some(dice) { dice.all(die => die.faces.sum() == 21) }

  var dice = List<Die>()
  for slot in 0..shape.size() {
    touched = Side.all.map(side => {
      dice.get(try shape.neighbor(slot, side))?.shows(upright, side.opposite())
    })

    dice.push(try number_die(touched, dice, edit rng))
  }

  dice
}

// A die that has the `wanted` faces, and isn't like any of the others.
fn number_die(wanted: [Pips?], others: [Die], edit rng: Rng) -> Die? {
  for _ in 0..tries_for_a_die {
    var die = Die { faces: [0; 6] }
    for at, pips in wanted { die.faces[at] = pips else rng.between(0, most_pips) }
    if is_presentable(die) and not others.any(other => die.is_like(other)) { return die }
  }

  none
}

// A die with several blank faces is dull to look at.
fn is_presentable(die: Die) -> Bool {
  die.faces.sum() == pips_on_a_die and die.faces.count(pips => pips == 0) <= 1
}
