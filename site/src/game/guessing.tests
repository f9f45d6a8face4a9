// Guesses and cross-outs, compared with a plain model that keeps whole boards.
import json
import random { Rng }
import ../puzzles/dealer
import ../puzzles/levels { Level }
import ../rules/board { Board }
import ../rules/model { Model }
import ../rules/orientation { Orientation, upright }
import ../rules/side { Side }
import ../rules/trail { Trail, Way }
import ../saving/saved_game { SavedGame }
import ./play { Index, Play, Step, new_play, take_step }

// A slot that was guessed, and the whole board as it was then.
pub data Marking { slot: Int, board: Board }

// This follows the README's words, and has to stay apart from the code that it checks.
pub data Memory { board: Board, standing: List<Marking> = [], failed: List<Marking> = [] }

fn Marking.way(self) -> Way {
  die = @board.occupants[@slot] else panic("a guess has a die")
  Way { die, slot: @slot, pose: @board.poses[die] }
}

fn Marking.holds_on(self, board: Board) -> Bool {
  for slot, occupant in @board.occupants {
    die = occupant else continue
    has_moved = board.occupants[slot] != die or board.poses[die] != @board.poses[die]
    if slot != @slot and has_moved { return false }
  }

  true
}

pub fn Memory.crossed(self) -> Set<Way> {
  Set.of(@failed.filter(it => it.holds_on(@board)).map(it => it.way()))
}

// What any step but Undo or Redo leaves. The older steps move the dice as `moved` has them.
fn Memory.after(self, step: Step, chosen: Int?, moved: Board) -> Memory {
  var next = copy self
  match step {
    :guess => if chosen is some(slot) {
      is_players = @board.occupants[slot] is not none and not @board.is_fixed[slot]
      if is_players and @standing.all(it => it.slot != slot) {
        next.standing.push(Marking { slot, board: @board })
      }
    }
    :back_out => if next.standing.pop() is some(latest) {
      next.board = latest.board
      next.board.lift(latest.slot)
      next.failed.push(latest)
    }
    :keep => _ = next.standing.pop()
    :start_over => next = Memory { board: moved }
    else => next.board = moved
  }

  if Model.of(next.board).is_solved() { Memory { board: next.board } } else { next }
}

pub data Walk { play: Play, memories: List<Memory>, at: Int = 0 }

pub fn Walk.new(take play: Play) -> Walk { Walk { memories: [Memory { board: play.board }], play } }

pub fn Walk.memory(self) -> Memory { @memories[@at] }

// Takes a step in both the game and the model, and expects them to agree.
pub fn Walk.step(edit self, step: Step) {
  (before, chosen, hints) = (@memory(), @play.chosen_slot(), copy @play.hints_used)
  take_step(edit @play, step)
  match step {
    :undo => @at = max(@at - 1, 0)
    :redo => @at = min(@at + 1, @memories.size - 1)
    else => {
      next = before.after(step, chosen, @play.board)
      if next != before {
        @at += 1
        @memories.truncate(@at)
        @memories.push(next)
      }
    }
  }

  (now, play) = (@memory(), @play)
  expect play.board == now.board
  expect play.trail.guesses.map(it => it.way) == now.standing.map(it => it.way())
  expect Set.of(play.trail.crossed_ways(play.board)) == now.crossed()
  expect (play.history.can_undo(), play.history.can_redo()) == (@at > 0, @at < @memories.size - 1)
  if step != :hint { expect play.hints_used == hints }
  if step == :back_out and before.standing.last() is some(latest) {
    expect play.chosen_slot() == latest.slot
  }
}

// A reload keeps everything but the history.
fn Walk.reload(edit self, level: Level) {
  @play = json.decode<SavedGame>(json.encode(SavedGame.of(@play, 1))).resume(level)
  @memories = [@memory()]
  @at = 0
}

// Generated steps seldom nest a guess, so these lean toward it. They use few dice and slots, so
// that cross-outs lapse and return.
pub fn likely_step(start: Board, edit rng: Rng) -> Step {
  (dice, slots) = (start.tray(), start.empty_slots())
  (die, slot) = (dice[rng.below(min(dice.size, 3))], slots[rng.below(min(slots.size, 3))])
  match rng.below(40) {
    0..=9 => :drop(Index(die), Index(slot))
    10..=18 => :guess
    19..=23 => :back_out
    24..=25 => :keep
    26..=27 => :roll(Side.all[rng.below(6)])
    28..=29 => :take_out
    30..=32 => :undo
    33..=34 => :redo
    35..=36 => :hint
    37 => :start_over
    38 => :die(Index(die))
    else => :slot(Index(rng.below(start.size())))
  }
}

test "on any level, guesses and cross-outs agree with the model, through reloads" (
  level: Level,
  seed: u16,
) {
  dealt = dealer.deal(level, 1)
  var walk = Walk(Play(dealt)), rng = random.new(seed)
  for _ in 0..100 {
    if rng.below(25) == 0 { walk.reload(level) }
    walk.step(likely_step(dealt.start, edit rng))
  }
}

test "a cross-out lapses when a die that it was made among moves, and returns with it" {
  var play = new_play()
  play.place(2, 1)
  play.place(1, 2)
  play.guess()
  play.back_out()
  crossed = Way { die: 1, slot: 2, pose: upright }
  expect play.trail.crossed_ways(play.board) == [crossed]
  play.choose_slot(1)
  for turns in 1..=4 {
    play.roll(:top)
    expect play.trail.crossed_ways(play.board).has(crossed) == (turns == 4)
  }

  play.place(2, 2)
  expect play.trail.crossed_ways(play.board).is_empty()
}

test "a cross-out is work to lose, and something to start over from, with every die as dealt" {
  var play = new_play()
  play.place(2, 1)
  play.guess()
  play.back_out()
  expect play.board == play.deal.start and play.has_work_to_lose()
  play.start_over()
  expect play.trail == Trail {} and not play.has_work_to_lose()
  play.undo()
  expect play.trail.cross_outs.size == 1
}

test "finishing the block clears the trail until that's undone, and allows no guess" {
  var play = new_play()
  play.place(1, 1)
  play.guess()
  play.place(2, 2)
  play.choose_slot(2)
  expect play.trail == Trail {} and not play.can_guess()
  play.undo()
  expect play.trail.number_at(1) == 1
}
