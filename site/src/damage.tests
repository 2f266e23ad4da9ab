// The notice of a save that couldn't be read.
import test_tabs { BrowserTab, css, open_blank_tab }
import ./challenge { Challenge }
import ./player { open_game, save_career }
import ./samples { Career, shaky_career }

with test_tabs

const of_flags =
  "Your saved flags couldn't be read, so your habits and unfinished rounds start afresh."

const of_logbook = "Your logbook couldn't be read, so its table and your habits start afresh."
const of_removed = "Your list of removed rounds couldn't be read, so any removed rounds are back."

fn notices(tab: BrowserTab) -> List<Text> { tab.texts(css("[role=alert].damage p")) }

// A tab that hasn't opened the page yet, in a browser that has saved all this.
fn before_opening(career: Career) -> BrowserTab {
  tab = open_blank_tab()
  save_career(tab, career)
  tab
}

fn saved_under(tab: BrowserTab, key: Str) -> Text {
  tab.stored(:local, key) else panic("nothing is saved there")
}

fn cut_short(tab: BrowserTab, key: Str) {
  text = saved_under(tab, key)
  tab.store(:local, key, text.first_bytes(text.size / 2))
}

// Her five rounds, of which she has removed the first.
fn career_with_removal() -> Career {
  var career = shaky_career(25)
  career.removed.add(Challenge { level: :pilot, seed: 21 })
  career
}

fn rows_in_logbook(tab: BrowserTab) -> Int {
  tab.click("Logbook")
  count = tab.count(css("tbody tr"))
  tab.click("Close")
  count
}

test "she's told that a flag off the map has cost her habits, and only until she dismisses that" {
  tab = before_opening(shaky_career(25))
  flags = saved_under(tab, "balloon.round")
  tab.store(:local, "balloon.round", flags.replace(`{"x":5240,"y":2663}`, `{"x":8001,"y":3000}`))
  tab.visit("/")
  expect notices(tab) == [of_flags] and rows_in_logbook(tab) == 5
  tab.click("Dismiss")
  expect notices(tab).is_empty()
  tab.reload()
  expect notices(tab).is_empty()
}

test "she's told of a damaged logbook, though logging her latest round replaces it at once" {
  tab = before_opening(shaky_career(25))
  cut_short(tab, "balloon.logbook")
  tab.visit("/")
  expect notices(tab) == [of_logbook] and rows_in_logbook(tab) == 1
  tab.reload()
  expect notices(tab) == [of_logbook]
}

test "she's told that removed rounds are back" {
  tab = before_opening(career_with_removal())
  cut_short(tab, "balloon.removed")
  tab.visit("/")
  expect notices(tab) == [of_removed] and rows_in_logbook(tab) == 5
}

test "she's told of both, if both are damaged" {
  tab = before_opening(career_with_removal())
  for key in ["balloon.logbook", "balloon.removed"] { cut_short(tab, key) }
  tab.visit("/")
  expect notices(tab) == [of_logbook, of_removed]
}

test "there's no notice on a first visit, or for saves that are whole, older or missing" {
  tab = open_game("/")
  expect notices(tab).is_empty() and tab.stored_keys(:local).is_empty()
  save_career(tab, career_with_removal())
  tab.reload()
  expect notices(tab).is_empty()
  tab.store(:local, "balloon.round", `{"challenge":{"level":"pilot","seed":77},"flags":[]}`)
  for key in ["balloon.removed", "balloon.logbook", "balloon.round"] {
    tab.store(:local, key, none)
    tab.reload()
    expect notices(tab).is_empty()
  }
}
