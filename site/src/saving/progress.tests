import json
import ../game/play { Step, take_step }

test "any game on any level comes back through JSON" (level: Level, steps: List<Step>) {
  var play = SavedGame { deal: 2 }.resume(level), progress = Progress {}
  for step in steps { take_step(edit play, step) }
  progress.add_game(level, SavedGame.of(play, 2), :unearned)
  saved = json.decode<Progress>(json.encode(progress))
  back = saved.record(saved.level).game.resume(saved.level)
  expect back.board == play.board and back.hints_used == play.hints_used
  expect back.trail == play.trail
}
