// The line under the block, which says what's wrong, or else what to do next.
import ../rules/board { Board }
import ../rules/fit { Fit }
import ../rules/judge { Wall }
import ../rules/shape { Shape }
import ./hint { Hint }
import ./play { Play }
import ./words

pub type Tone = guide | hint | mistake | hopeless | crossed | solved

pub data Note { tone: Tone, text: Text }

// `hopeless` has the slots that no remaining die suits.
pub fn notes(play: Play, hopeless: [Int], is_open: Bool) -> List<Note> {
  if judge.is_solved(play.board) {
    return [Note { tone: :solved, text: "Every face agrees, and every wall shows its total." }]
  }

  var found = List<Note>()
  if play.hint is some(given) {
    found.push(Note { tone: :hint, text: explanation(given) })
  } else if mistake(play, is_open) is some(text) {
    found.push(Note { tone: :mistake, text })
  }

  if not hopeless.is_empty() {
    found.push(Note { tone: :hopeless, text: warning(play.board.puzzle.shape, hopeless) })
  }

  if crossing(play) is some(text) { found.push(Note { tone: :crossed, text }) }
  if found.is_empty() { found.push(Note { tone: :guide, text: next_step(play) }) }
  found
}

fn explanation(given: Hint) -> Str {
  match given {
    :take_out(_, _) => "That die belongs in another slot, so it's back in your hand."
    :turn(_, _, _) => "That was the right die for the slot, and now it's the right way round."
    :set(_, _, _) => "That die goes there, just as it lies."
  }
}

fn mistake(play: Play, is_open: Bool) -> Text? {
  seams = judge.disagreements(play.board)
  if seams.is_empty() {
    return judge.walls(play.board).filter_map(wall_trouble).first()
  }

  trouble = seams.size.with_noun("pair of faces disagrees", "pairs of faces disagree")
  is_chosen = play.chosen_slot() is some(slot) and seams.any(seam => seam.involves(slot))
  if is_chosen and play.can_roll() { return "{trouble}. Roll the die, or try another." }
  if is_open { "{trouble}." } else { "{trouble}. Explode the block to see where." }
}

fn wall_trouble(wall: Wall) -> Text? {
  match wall.standing() {
    :over => "The {wall.side.name} wall is {wall.total - wall.target} over its total."
    :short => "The {wall.side.name} wall can't reach {wall.target}."
    :unfinished | :met => none
  }
}

fn warning(shape: Shape, hopeless: [Int]) -> Text {
  slots = if hopeless is [only] {
    "{words.slot_name(shape, only)} is"
  } else {
    "{hopeless.size} slots are"
  }

  "{slots} hopeless: no remaining die fits in any way."
}

// What the player has crossed out at the chosen slot. That's only their opinion, so it never makes
// a slot hopeless.
fn crossing(play: Play) -> Text? {
  if play.chosen_way() is some(way) and play.trail.crossed_ways(play.board).has(way) {
    return "This way was crossed out."
  }

  slot = try play.chosen_empty_slot()
  (fits, left) = (fit.fits(play.board, slot), play.trail.fits_left(play.board, slot))
  if left.size == fits.size { return none }
  if left.is_empty() { return "{tally(fits)} Every way is crossed out." }
  "{tally(fits)} {(fits.size - left.size).with_noun("way is", "ways are")} crossed out."
}

fn next_step(play: Play) -> Text {
  match play.focus {
    :nothing if play.board == play.deal.start =>
      "Make touching faces match, and each wall add up. Choose a die or a slot."
    :nothing => "Choose a die from the tray, or an empty slot to see what it needs."
    :hand(_) => "Now choose a slot for it. You can roll it before or after."
    :slot(slot) if play.board.is_fixed[slot] => "The gray dice were given, and can't be moved."
    :slot(slot) if play.board.occupants[slot] is none => prospects(play.board, slot)
    :slot(_) => "That fits so far. Choose the next die."
  }
}

// This helps the player to find the slots that are worth working on first.
fn prospects(board: Board, slot: Int) -> Text {
  fits = fit.fits(board, slot)
  prompt = if fits.size == 1 { "Which is it?" } else { "Try one, or look for a tighter slot." }
  "{tally(fits)} {prompt}"
}

fn tally(fits: [Fit]) -> Text {
  if fits.size == 1 { return "Just one die fits here, in just one way." }
  dice = Set.of(fits.map(it => it.die)).size
  "{dice.with_noun("die fits", "dice fit")} here, in {fits.size} ways."
}
