// What's saved of one level: its latest game, its best star, and the hints of all its deals.
import json { Json }
import ./medal { Medal }
import ./saved_game { SavedGame }

// A deal's hints are in just one of two places. The latest game has its own, in `hints_used`. Older
// saves have them there, and it makes a hint a change to the game even after it's undone. Once the
// deal is left, they move to `other_hints`, under its number. The methods here hide the difference.
pub type Record {
  pub readonly game: SavedGame = SavedGame {},
  pub readonly medal: Medal = :unearned,
  other_hints: Map<u32, u32> = Map(),
}
  claim not @other_hints.has(@game.deal)

pub Record is Json

pub fn Record.new() -> Record { Record {} }

pub fn Record.hints_on(self, deal: u32) -> u32 {
  if deal == @game.deal { @game.hints_used } else { @other_hints.get(deal) else 0 }
}

// No deal but these has had a hint.
pub fn Record.deals(self) -> List<u32> { @other_hints.keys() + [@game.deal] }

// The game that a visit to a deal begins with.
pub fn Record.fresh_game(self, deal: u32) -> SavedGame {
  SavedGame { deal, hints_used: @hints_on(deal) }
}

pub fn Record.raise_hints(edit self, deal: u32, count: u32) {
  if count <= @hints_on(deal) { return }
  if deal == @game.deal { @game.hints_used = count } else { @other_hints[deal] = count }
}

pub fn Record.raise_medal(edit self, medal: Medal) {
  if Int(medal) > Int(@medal) { @medal = medal }
}

// The new deal's hints move into its game, which may not have known of them all, and the hints of
// the deal that's left move out.
pub fn Record.replace_game(edit self, game: SavedGame) {
  (left_deal, left_hints) = (copy @game.deal, copy @game.hints_used)
  hints_used = max(game.hints_used, @hints_on(game.deal))
  _ = @other_hints.swap_remove(game.deal)
  @game = SavedGame { ..game, hints_used }
  @raise_hints(left_deal, left_hints)
}
