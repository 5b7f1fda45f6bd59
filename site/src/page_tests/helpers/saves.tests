// Sets up a position by a save, since a shake would take luck, and reads back what the page saved.
import json
import test_tabs { BrowserTab, open_blank_tab }
import ../../progress { Progress }
import ../../save { Save }
import ./page { visit }

pub fn store(tab: BrowserTab, progress: Progress) {
  tab.store(:local, "game", json.encode(Save { progress, has_played: true }))
}

pub fn open_with(progress: Progress) -> BrowserTab {
  tab = open_blank_tab()
  store(tab, progress)
  visit(tab)
}

pub fn saved(tab: BrowserTab) -> Progress {
  json.decode<Save>(tab.stored(:local, "game") else panic("nothing is saved")).progress
}
