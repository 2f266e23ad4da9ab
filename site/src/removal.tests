// Removing a round from the logbook, which logbook_dialog.stet does.
import json
import test_tabs { BrowserTab, css, role, wait }
import ./careers { Career, Saves, shaky_career, shaky_habits }
import ./challenge { Challenge }
import ./drawing { Point }
import ./opening { open_game, open_saved, store_saves }
import ./player {
  no_habits_yet, place_of, play_flight, read_habits, remove_button, remove_round, walk_flag,
}
import ./samples { middle, shaky_flags }
import ./screens { expect_in_sight, screens }

with test_tabs

const with_friend: List<Text> = ["74% ± 30", "92% ± 25", "81% ± 28", "93% ± 22"]
const friends_challenge = Challenge { level: :pilot, seed: 40 }

// Her five rounds, and then a friend's.
fn shared_career() -> Career {
  var career = shaky_career(25)
  career.finish(friends_challenge, List.filled(6, middle))
  career
}

// Starts a new Pilot round, and opens the logbook.
fn open_logbook(career: Career) -> BrowserTab {
  tab = open_saved(career.saves())
  for step in ["New round", "Pilot", "Logbook"] { tab.click(step) }
  tab
}

fn question(tab: BrowserTab) -> List<Text> { tab.texts(css("dialog:not(.logbook) :is(h2, p)")) }
fn rows(tab: BrowserTab) -> List<Text> { tab.texts(css("tbody tr")) }
fn figures(tab: BrowserTab) -> List<Text> { read_habits(tab, "dialog", ".figure") }

test "removing asks first, and neither \"Keep it\" nor Escape changes anything" {
  tab = open_logbook(shared_career())
  tab.click("Points")
  before = rows(tab)
  for is_escape in [false, true] {
    tab.click("Remove Pilot, sky 40, 145 points")
    expect question(tab) == [
      "Remove this round?",
      "Pilot, sky 40, 145 points. It will leave your logbook, and won't count toward your habits. This can't be undone.",
    ]
    if is_escape { tab.press("escape") } else { tab.click("Keep it") }
    expect question(tab).is_empty() and rows(tab) == before and before.size == 6
    expect figures(tab) == with_friend
    expect read_habits(tab, "dialog", ".verdict").count(verdict => verdict.starts_with("maybe"))
      == 4
  }
}

test "a friend's round that she removes leaves her logbook and her habits, in every tab" {
  tab = open_logbook(shared_career())
  other = open_game("/")
  other.click("Logbook")
  before = rows(tab)
  expect figures(other) == with_friend
  remove_round(tab, "Pilot, sky 40")
  for either in [tab, other] {
    expect rows(either) == before[..5] and either.count(css(".unfinished button")) == 0
    expect figures(either) == shaky_habits
    expect read_habits(either, "dialog", ".verdict")
      == ["too little", "about right", "about right", "about right"]
    expect read_habits(either, "dialog", ".advice")
      == ["You gave the puffs too little weight, as if ten minutes in them were 8."]
    expect read_habits(either, "dialog", "button") == ["Drill the puffs"]
  }
}

test "after a removal, older rounds move up to fill the five, and the five before" {
  tab = open_logbook(shaky_career(31))
  latest: List<Text> = ["98% ± 14", "106% ± 13", "94% ± 16", "94% ± 12"]
  remove_round(tab, "Pilot, sky 28")
  expect figures(tab) == latest
  expect read_habits(tab, "dialog", ".earlier")
    == shaky_habits.map(it => "The five rounds before: {it}")
  remove_round(tab, "Pilot, sky 23")
  expect figures(tab) == latest and read_habits(tab, "dialog", ".earlier").is_empty()
}

test "a removal leaves another level's habits, and removing every round leaves none" {
  var career = shaky_career(25)
  ace = Challenge { level: :ace, seed: 67 }
  career.finish(ace, shaky_flags(ace))
  tab = open_logbook(career)
  remove_round(tab, "Ace, sky 67")
  expect figures(tab) == shaky_habits
  tab.click(role(:tab, "Ace"))
  expect read_habits(tab, "dialog", ".basis") == [no_habits_yet]
  for seed in 21..=25 { remove_round(tab, "Pilot, sky {seed}") }
  expect rows(tab).is_empty() and tab.is_visible("Finish six flights, and they'll be logged here.")
  expect tab.count(css(".unfinished button")) == 0
  for level in ["Student", "Pilot", "Ace"] {
    tab.click(role(:tab, level))
    expect read_habits(tab, "dialog", ".basis") == [no_habits_yet]
  }
}

test "a drill that's removed is named as one, and its sky's plain round stays" {
  var career = Career {}
  plain = Challenge { level: :pilot, seed: 77 }
  for challenge in [plain, Challenge { ..plain, drill: :puffs }] {
    career.finish(challenge, shaky_flags(challenge))
  }

  tab = open_logbook(career)
  before = rows(tab)
  tab.click(remove_button("Pilot drill of the puffs, sky 77"))
  expect question(tab)[1].starts_with("Pilot drill of the puffs, sky 77, ")
  tab.click(role(:button, "Remove"))
  expect rows(tab) == before[..1] and tab.texts(css("tbody td:nth-child(2)")) == ["Pilot"]
  expect read_habits(tab, "dialog", ".basis") == ["These rest on 1 round."]
}

test "after a removal, the round that she's playing goes on from where it was" {
  tab = open_logbook(shaky_career(25))
  tab.click("Close")
  for _ in 0..2 { play_flight(tab) }
  tab.click("See the pilot's plan")
  walk_flag(tab, Point { x: 400.0, y: 300.0 })
  flag = place_of(tab, ".flag")
  tab.click("Logbook")
  remove_round(tab, "Pilot, sky 21")
  expect figures(tab) == ["78% ± 21", "101% ± 17", "95% ± 20", "106% ± 14"]
  tab.click("Close")
  expect tab.texts(css(".eyebrow, .total")) == ["Total 200", "Flight 3 of 6 · Pilot"]
  expect place_of(tab, ".flag") == flag and tab.is_enabled("Launch")
}

test "a round whose flags have been lost can be removed, and an unfinished one can't" {
  var career = Career { logbook: shaky_career(22).logbook }
  career.progress.note(friends_challenge, [middle])
  tab = open_logbook(career)
  expect tab.count(css("button", showing: "Remove")) == 2
  remove_round(tab, "Pilot, sky 21")
  expect tab.texts(css("tbody td:nth-child(3)")) == ["445"]
  expect tab.texts(css(".unfinished button")) == ["Pilot, sky 40: 1 of 6 flown"]
}

// Presses Tab until this has the focus.
fn tab_to(tab: BrowserTab, target: Str) {
  for _ in 0..40 {
    if tab.is_focused(target) { return }
    tab.press("tab")
  }

  panic("Tab never reaches {target}")
}

test "she sorts the table and removes a round by the keys alone, and keeps her place" {
  set_time_limit(2m)
  tab = open_logbook(shaky_career(25))
  tab.resize(1280, 600)
  tab_to(tab, role(:button, "Points"))
  tab.press("enter")
  button = "Remove Pilot, sky 23, 451 points"
  tab_to(tab, button)

  // A second Enter keeps the round.
  for key in ["enter", "escape"] {
    tab.press("enter")
    expect tab.is_focused("Keep it")
    tab.press(key)
    expect tab.is_focused(button) and rows(tab).size == 5
  }

  for key in ["enter", "tab", "enter"] { tab.press(key) }
  expect tab.texts(css("tbody td:nth-child(3)")) == ["436", "438", "445", "454"]
  expect read_habits(tab, "dialog", ".basis") == ["These rest on 4 rounds."]
  expect figures(tab) == ["75% ± 22", "102% ± 16", "102% ± 21", "95% ± 16"]
  for seed in [24, 22, 25, 21] {
    expect tab.is_focused(remove_button("Pilot, sky {seed}"))
    expect_in_sight(tab, ["button:focus"], (1280, 600))
    for key in ["enter", "tab", "enter"] { tab.press(key) }
  }

  expect rows(tab).is_empty() and tab.is_focused(role(:heading, "Your rounds"))
  tab.press("escape")
  expect tab.count(css("dialog")) == 0
}

test "removing the only round on the last page goes back a page" {
  tab = open_logbook(shaky_career(46))
  first_page = rows(tab)
  tab.click("Next page")
  expect rows(tab).size == 1
  remove_round(tab, "Pilot, sky 46")
  expect rows(tab) == first_page and tab.is_focused(remove_button("Pilot, sky 45"))
}

test "a round that's removed from its own debrief stays gone, and can't be flown again" {
  // The page logs the friend's round itself.
  var career = shaky_career(25)
  career.progress.note(friends_challenge, List.filled(6, middle))
  tab = open_saved(career.saves())
  other = open_game("/")
  expect read_habits(other, "main", ".figure") == with_friend
  tab.click("Logbook")
  remove_round(tab, "Pilot, sky 40")
  for either in [tab, other] {
    expect read_habits(either, "main", ".figure") == shaky_habits
  }

  for address in ["/", "/{friends_challenge.query()}"] {
    tab.visit(address)
    expect tab.texts(css(".findings h2")) == ["145 of 600 points"]
    tab.click("Logbook")
    expect rows(tab).size == 5 and figures(tab) == shaky_habits
  }
}

test "a tab that's still running the older page can't bring a round back by saving" {
  career = shared_career()
  tab = open_logbook(career)
  remove_round(tab, "Pilot, sky 40")
  store_saves(tab, Saves { ..career.saves(), removed: none })
  tab.reload()
  tab.click("Logbook")
  expect rows(tab).size == 5 and figures(tab) == shaky_habits
}

test "two tabs that ask at once each remove just the round that they named" {
  tab = open_logbook(shaky_career(23))
  other = open_game("/")
  other.click("Logbook")
  seed = each(21, 22)
  tab.click(remove_button("Pilot, sky 21"))
  other.click(remove_button("Pilot, sky {seed}"))
  for either in [tab, other] { either.click(role(:button, "Remove")) }
  left: List<Text> = if seed == 21 { ["445", "451"] } else { ["451"] }
  for either in [tab, other] { expect either.texts(css("tbody td:nth-child(3)")) == left }
}

test "a tab that slept through one removal doesn't undo it with another" {
  var career = shaky_career(23)
  tab = open_logbook(career)
  career.removed.add(Challenge { level: :pilot, seed: 21 })
  tab.store(:local, "balloon.removed", json.encode(career.removed), is_heard: false)
  remove_round(tab, "Pilot, sky 22")
  expect tab.texts(css("tbody td:nth-child(3)")) == ["451"]
}

test "she's told if a removal can't be saved" {
  tab = open_logbook(shaky_career(22))
  tab.set_storage_full(true)
  remove_round(tab, "Pilot, sky 22")
  expect tab.is_visible("Your changes couldn't be saved on this device.")
}

test "on any screen, the longest question and its answers are in sight" {
  set_time_limit(2m)
  var career = Career {}
  drill = Challenge { level: :student, seed: 999_999, drill: :scales }
  career.finish(drill, shaky_flags(drill))
  tab = open_logbook(career)
  parts = ["h2", "p", "button:first-child", "button:last-child"].map(
    part => "dialog:not(.logbook) {part}"
  )
  for screen in screens {
    tab.resize(screen.0, screen.1)
    tab.click(css("tbody button"))
    wait(1s)
    expect_in_sight(tab, parts.map(part => part[..]), screen)
    expect not tab.overflows_horizontally(css("dialog"))
    tab.click("Keep it")
  }
}

test "a double click doesn't answer a question that opens under it" {
  set_time_limit(2m)
  tab = open_logbook(shaky_career(31))
  tab.resize(320, 568)
  button = remove_button("Pilot, sky 24")
  tab.click(button)
  wait(1s)
  answer = tab.bounding_box(role(:button, "Remove"))
  tab.press("escape")
  tab.scroll_by(css("dialog"), 0.0, tab.bounding_box(button).y - answer.y)
  wait(1s)
  expect tab.bounding_box(button).overlaps(answer)
  tab.double_click(button)
  expect rows(tab).size == 11 and tab.is_visible("Remove this round?")
}
