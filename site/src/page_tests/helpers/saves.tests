// Sets up a position by a save, since a shake would take luck, and reads back what the page saved.
import json
import test_tabs { BrowserTab, open_blank_tab }
import ../../money/coins { Coins }
import ../../progress { Progress, Standing, having, in_play, in_sale }
import ../../save { Save }
import ./page { reload, visit }

// The page takes this for another tab's save. Unless it's heard, no event tells the page of it.
pub fn store(tab: BrowserTab, progress: Progress, is_heard: Bool = true) {
  tab.store(:local, "game", json.encode(Save { progress, has_played: true }), is_heard: is_heard)
}

pub fn open_with(progress: Progress) -> BrowserTab {
  tab = open_blank_tab()
  store(tab, progress)
  visit(tab)
}

pub fn open_at(pig: Standing) -> BrowserTab { open_with(in_play(pig)) }

// Puts these coins on the counter of the pig that's in play, and reloads.
pub fn pay(tab: BrowserTab, coins: Coins) {
  progress = saved(tab)
  pig = progress.of(progress.current)
  store(tab, having(progress, in_sale(pig.bank.price, coins, pig: pig)))
  reload(tab)
}

pub fn saved(tab: BrowserTab) -> Progress {
  json.decode<Save>(tab.stored(:local, "game") else panic("nothing is saved")).progress
}
