// How the page tests read the browser's save, and plant one.
import json
import test_tabs { BrowserTab, TabStorageArea, open_tab }
import ./puzzles/levels { Level }
import ./saving/progress { Progress }
import ./saving/saved_game { SavedGame }

// This isn't taken from the page's code, since people's saves would be lost if that changed.
const save_key = "block-of-dice"

pub fn stored_text(tab: BrowserTab) -> Text {
  tab.stored(:unsent, save_key) else panic("nothing has been saved")
}

pub fn stored(tab: BrowserTab) -> Progress { json.decode<Progress>(stored_text(tab)) }

// The last text that lost something when it was saved over.
pub fn replaced_text(tab: BrowserTab) -> Text {
  tab.stored(:unsent, "{save_key}.replaced") else panic("nothing has been lost")
}

// Writes the save as another tab would, or clears it. A tab that's frozen doesn't hear of that, and
// nor does one that acts before the news has come.
pub fn plant_text(tab: BrowserTab, text: Str?, is_heard: Bool = true) {
  tab.store(:unsent, save_key, text, is_heard: is_heard)
}

pub fn plant(tab: BrowserTab, save: Progress, is_heard: Bool = true) {
  plant_text(tab, json.encode(save), is_heard: is_heard)
}

// Plants a save that holds this game and nothing else.
pub fn plant_game(tab: BrowserTab, level: Level, game: SavedGame, is_heard: Bool = true) {
  var save = Progress()
  save.add_game(level, game, :unearned)
  plant(tab, save, is_heard: is_heard)
}

// Opens the page on this save. Older versions had theirs in `:local`.
pub fn open_on(text: Str, area: TabStorageArea = :unsent) -> BrowserTab {
  tab = open_tab("/")
  tab.store(area, save_key, text, is_heard: false)
  tab.reload()
  tab
}
