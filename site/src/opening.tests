// Helpers that open the page.
import test_tabs { BrowserTab, open_blank_tab, wait }
import ./careers { Saves }

// A tab that has yet to open the page, in a browser that has saved this.
pub fn blank_tab(saves: Saves = Saves {}, browser: Str = "tab") -> BrowserTab {
  tab = open_blank_tab(browser: browser)

  // Frames are slow to simulate, and these tests need few.
  tab.set_frame_rate(4)
  store_saves(tab, saves)
  tab
}

// Opens the page at a link, and lets the clouds get going.
pub fn open_game(address: Str = "/?level=student&sky=1", browser: Str = "tab") -> BrowserTab {
  tab = blank_tab(browser: browser)
  tab.visit(address)
  wait(1s)
  tab
}

// Opens the latest round of a browser that has saved this.
pub fn open_saved(saves: Saves) -> BrowserTab {
  tab = blank_tab(saves)
  tab.visit("/")
  tab
}

// An open page takes this for another tab's doing, which it misses if it's asleep.
pub fn store_saves(tab: BrowserTab, saves: Saves, is_heard: Bool = true) {
  if saves.flags is some(text) { tab.store(:local, "balloon.round", text, is_heard: is_heard) }
  if saves.logbook is some(text) {
    tab.store(:local, "balloon.logbook", text, is_heard: is_heard)
  }

  if saves.removed is some(text) {
    tab.store(:local, "balloon.removed", text, is_heard: is_heard)
  }
}
