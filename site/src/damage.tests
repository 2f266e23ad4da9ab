import random
import test_tabs { BrowserTab, css }
import ./careers { Career, Saves, shaky_career }
import ./challenge { Challenge }
import ./drawing { Point }
import ./opening { blank_tab, open_game, open_saved, store_saves }
import ./player { land_with_flag, remove_round }
import ./samples { places }
import ./screens { expect_in_sight, screens }

with test_tabs

const of_flags =
  "Your saved flags couldn't be read, so your habits and unfinished rounds start afresh."

const of_logbook = "Your logbook couldn't be read, so its table and your habits start afresh."
const of_removed = "Your list of removed rounds couldn't be read, so any removed rounds are back."

fn notices(tab: BrowserTab) -> List<Text> { tab.texts(css("[role=alert].damage p")) }

fn saved_under(tab: BrowserTab, key: Str) -> Text {
  tab.stored(:local, key) else panic("nothing is saved there")
}

fn cut_short(tab: BrowserTab, key: Str) {
  text = saved_under(tab, key)
  tab.store(:local, key, text.first_bytes(text.size / 2))
}

// Her five rounds, of which she has removed the first.
fn career_with_removal() -> Career {
  var career = shaky_career(25)
  career.removed.add(Challenge { level: :pilot, seed: 21 })
  career
}

fn rows_in_logbook(tab: BrowserTab) -> Int {
  tab.click("Logbook")
  count = tab.count(css("tbody tr"))
  tab.click("Close")
  count
}

test "she's told that a flag off the map has cost her habits, and only until she dismisses that" {
  tab = blank_tab(shaky_career(25).saves())
  flags = saved_under(tab, "balloon.round")
  tab.store(:local, "balloon.round", flags.replace(`{"x":5240,"y":2663}`, `{"x":8001,"y":3000}`))
  tab.visit("/")
  expect notices(tab) == [of_flags] and rows_in_logbook(tab) == 5
  tab.click("Dismiss")
  expect notices(tab).is_empty()
  tab.reload()
  expect notices(tab).is_empty()
}

test "she's told of a damaged logbook, though logging her latest round replaces it at once" {
  tab = blank_tab(shaky_career(25).saves())
  cut_short(tab, "balloon.logbook")
  tab.visit("/")
  expect notices(tab) == [of_logbook] and rows_in_logbook(tab) == 1
  tab.reload()
  expect notices(tab) == [of_logbook]
}

test "she's told that removed rounds are back" {
  tab = blank_tab(career_with_removal().saves())
  cut_short(tab, "balloon.removed")
  tab.visit("/")
  expect notices(tab) == [of_removed] and rows_in_logbook(tab) == 5
}

test "she's told of each save, if two are damaged" {
  tab = blank_tab(career_with_removal().saves())
  for key in ["balloon.logbook", "balloon.removed"] { cut_short(tab, key) }
  tab.visit("/")
  expect notices(tab) == [of_logbook, of_removed]
}

test "there's no notice on a first visit, or for saves that are whole, older or missing" {
  tab = open_game("/")
  expect notices(tab).is_empty() and tab.stored_keys(:local).is_empty()
  store_saves(tab, career_with_removal().saves())
  tab.reload()
  expect notices(tab).is_empty()
  tab.store(:local, "balloon.round", `{"challenge":{"level":"pilot","seed":77},"flags":[]}`)
  for key in ["balloon.removed", "balloon.logbook", "balloon.round"] {
    tab.store(:local, key, none)
    tab.reload()
    expect notices(tab).is_empty()
  }
}

test "whatever the page saves of her rounds, she's told if it's damaged" {
  tab = open_saved(shaky_career(22).saves())
  tab.click("Logbook")
  remove_round(tab, "Pilot, sky 21, 436 points")
  keys = tab.stored_keys(:local)
  expect keys.size == 3
  tab.store(:local, keys[each(0..3)], each("", "null", "7", "[]", "\{", "\{}}"))
  tab.reload()
  expect notices(tab).size == 1
}

table Kept | key: Str          | notice: Str {
  flags    | "balloon.round"   | of_flags
  logbook  | "balloon.logbook" | of_logbook
  removed  | "balloon.removed" | of_removed
}

type Step = cut_and_open | put_back | reload | play | dismiss

test "however two tabs take turns, each new damage is told in both until she dismisses it" {
  set_time_limit(5m)
  tabs = [blank_tab(shaky_career(21).saves()), blank_tab()]
  whole = Map.of(Kept.all, kept => (kept, saved_under(tabs[0], kept.key)))
  for tab in tabs { tab.visit("/") }

  var rng = random.new(each(1..=8)), untold = Set<Kept>()
  for _ in 0..80 {
    (tab, kept) = (tabs[rng.below(2)], Kept.all[rng.below(3)])
    text = whole.get(kept) else panic("all were saved")
    match Step.all[rng.below(5)] {
      :cut_and_open => {
        // There are only two lengths, so the same damage is often done twice.
        damaged = text.first_bytes(text.size * (1 + rng.below(2)) / 3)
        if damaged != saved_under(tab, kept.key) { untold.add(kept) }
        tab.store(:local, kept.key, damaged, is_heard: false)
        tab.reload()
      }
      :put_back => tab.store(:local, kept.key, text)
      :reload => tab.reload()
      :play => for button in ["New round", "Student"] { tab.click(button) }
      :dismiss => if untold.size > 0 {
        tab.click("Dismiss")
        untold = Set()
      }
    }

    expected = Kept.all.filter(it => untold.has(it)).map(it => Text(it.notice))
    for either in tabs { expect notices(either) == expected }
  }
}

test "a save that's damaged under an open page loses nothing, so there's nothing to tell" {
  tab = open_saved(shaky_career(25).saves())
  tab.store(:local, "balloon.round", "[", is_heard: each(true, false))
  for step in ["New round", "Pilot"] { tab.click(step) }
  tab.reload()
  tab.click("Logbook")
  expect tab.is_visible("These rest on 5 rounds.") and notices(tab).is_empty()
}

test "she's told even if nothing can be saved, and can dismiss that" {
  tab = blank_tab(shaky_career(25).saves())
  cut_short(tab, "balloon.round")
  tab.set_storage_full(true)
  tab.visit("/")
  expect notices(tab) == [of_flags]
  tab.click("Dismiss")
  expect notices(tab).is_empty()
}

test "on any screen, the longest notice is in sight, covers nothing, and stays while she plays" {
  set_time_limit(2m)
  screen = each(screens)
  tab = blank_tab(career_with_removal().saves())
  tab.set_reduced_motion(true)
  tab.resize(screen.0, screen.1)
  for kept in Kept.all { cut_short(tab, kept.key) }
  tab.visit("/")
  expect_in_sight(tab, [".masthead", ".damage"], screen)
  expect not tab.bounding_box(css(".damage")).overlaps(tab.bounding_box(css("main")))
  land_with_flag(tab, Point { x: 400.0, y: 300.0 })
  expect tab.count(css(".miss")) == 1 and notices(tab) == [of_flags, of_logbook, of_removed]
}

test "dismissing the notice by the keys takes her to the game" {
  tab = blank_tab(shaky_career(25).saves())
  cut_short(tab, "balloon.logbook")
  (address, steps, focused) = each(
    ("/", 0, ".findings h2"),
    ("/?level=ace&sky=5", 0, "#advance"),
    ("/?level=ace&sky=5", 1, "#sky"),
  )

  tab.visit(address)
  for _ in 0..steps { tab.click(css("#advance")) }
  tab.press_in("Dismiss", "enter")
  expect notices(tab).is_empty() and tab.is_focused(css(focused))
}

test "a dismissed notice comes back only if the record of notices is damaged too" {
  tab = open_saved(Saves { removed: "[" })
  expect notices(tab) == [of_removed]
  expect saved_under(tab, "balloon.notices")
    == `{"showing":["removed"],"checksums":[["removed",784033777]]}`
  tab.click("Dismiss")
  tab.reload()
  expect notices(tab).is_empty()
  tab.store(:local, "balloon.notices", "[")
  tab.reload()
  expect notices(tab) == [of_removed]
}

test "damage to the record of notices alone gets no notice, and costs her nothing" {
  flags = places([(3212, 5261), (1204, 5306), (1899, 2699), (5178, 3167), (6497, 431), (2691, 631)])
  var career = Career {}
  career.finish(Challenge { level: :student, seed: 77 }, flags)
  tab = blank_tab(career.saves())
  tab.store(:local, "balloon.notices", "[")
  tab.visit("/")
  expect tab.texts(css(".findings h2")) == ["230 of 600 points"] and notices(tab).is_empty()
}
