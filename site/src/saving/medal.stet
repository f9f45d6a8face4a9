// The stars that a block can earn.
import json { Json }
import ../game/play { Play }
import ../rules/judge

// They're in order of merit.
pub table Medal | label: Str {
  unearned      | "Not built yet"
  silver        | "Built with hints"
  gold          | "Built without a hint"
}

pub Medal is Json

pub fn medal_for(play: Play) -> Medal {
  claim (result == :gold) == (judge.keeps_the_rules(play.board) and play.hints_used == 0)
  claim (result == :silver) == (judge.keeps_the_rules(play.board) and play.hints_used > 0)

  if not judge.is_solved(play.board) { return :unearned }
  if play.hints_used == 0 { :gold } else { :silver }
}
