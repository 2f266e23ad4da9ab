import json
import test_tabs { css, wait }
import ./careers { Career, Saves, missed_by }
import ./ground { Vector }
import ./logbook { Logbook }
import ./opening { open_game, open_saved }
import ./player { play_flight, read_gauges, reckon, walk_flag }
import ./progress { Progress }
import ./samples { shaky_flags }

with test_tabs

const nothing_yet = "Finish six flights, and they'll be logged here."

test "a round is logged when its last balloon lands, and not before" {
  tab = open_game()
  for _ in 0..5 { play_flight(tab) }
  walk_flag(tab, reckon(tab))
  tab.click("Launch")
  tab.click("Logbook")
  expect tab.has_text(css("dialog"), nothing_yet)
  wait(20s)
  expect tab.texts(css("tbody td"))[..3] == ["Mar 1, 2027", "Student", "600"]
}

test "the logbook has the debrief's figures, once, and a second try doesn't replace them" {
  // Each flag is 500 m off, which scores 84.
  challenge = Challenge { level: :pilot, seed: 3 }
  tab = open_saved(missed_by(challenge, List.filled(6, Vector { x: 400, y: 300 })))
  percents = read_gauges(tab).values().reversed().map(percent => percent.to_fixed(0))
  expect Set.of(percents).size == 4
  tab.reload()
  again = open_saved(missed_by(challenge, List.filled(6, Vector {})))
  again.click("Logbook")
  expect again.texts(css("tbody td"))[1..3] == ["Pilot", "504"]
  expect again.texts(css("tbody td"))[3..] == percents + ["Remove"]
}

test "your own round can be picked up again after you've launched in a friend's" {
  tab = open_game("/")
  play_flight(tab)
  tab.visit("/?level=ace&sky=5")
  play_flight(tab)
  tab.click("Logbook")
  tab.click(css(".unfinished button", showing: "Student"))
  for _ in 0..2 {
    expect tab.texts(css(".eyebrow, .total")) == ["Total 100", "Flight 2 of 6 · Student"]
    expect tab.count(css("dialog")) == 0
    tab.reload()
  }
}

test "a round that's left with its last balloon in the air still gets its debrief and its entry" {
  tab = open_game()
  for _ in 0..5 { play_flight(tab) }
  walk_flag(tab, reckon(tab))
  for step in ["Launch", "New round", "Pilot", "Logbook"] { tab.click(step) }
  tab.click(css(".unfinished button"))
  expect tab.texts(css(".findings h2")) == ["600 of 600 points"]
  tab.click("Logbook")
  expect tab.texts(css("tbody td"))[1..3] == ["Student", "600"]

  // Once it's logged, it's no longer offered.
  for step in ["Close", "Fly another round", "Ace", "Logbook"] { tab.click(step) }
  expect tab.count(css(".unfinished button")) == 0
}

test "a round that was left with six flags is logged when it's picked up from another's debrief" {
  var progress = Progress()
  for seed in 1..=2 {
    progress.note(Challenge { level: :student, seed }, List.filled(6, Vector { x: 900, y: 900 }))
  }

  tab = open_saved(Saves { flags: json.encode(progress) })
  for step in ["Logbook", "Student, sky 1: 6 of 6 flown", "Logbook"] { tab.click(step) }
  expect tab.texts(css("tbody td:nth-child(2)")) == ["Student", "Student"]
}

test "a removed round is neither finished nor unfinished, even if its entry has been lost" {
  var career = Career {}
  for seed in 1..=2 {
    challenge = Challenge { level: :student, seed }
    career.finish(challenge, shaky_flags(challenge))
  }

  career.removed.add(Challenge { level: :student, seed: 1 })
  if each(true, false) { career.logbook = Logbook() }
  tab = open_saved(career.saves())
  for address in ["/", "/?level=student&sky=1"] {
    tab.visit(address)
    tab.click("Logbook")
    expect tab.count(css("tbody tr")) == 1 and tab.count(css(".unfinished button")) == 0
    expect tab.is_visible("These rest on 1 round.")
  }
}

type FlagCount = Int where 0 <= it <= 6

// Round i is sky i + 1. The last is the one that the page opens, and those before it were left.
test "the logbook leads back to every round that was left with a flag in it" (
  rounds: [(Level, FlagCount); 4],
) {
  set_time_limit(5m)
  var progress = Progress(), left = List<Text>()
  for i, (level, count) in rounds {
    progress.note(Challenge { level, seed: i + 1 }, List.filled(count, Vector { x: 900, y: 900 }))
    if i < 3 and count > 0 { left.push("{level.title}, sky {i + 1}: {count} of 6 flown") }
  }

  tab = open_saved(Saves { flags: json.encode(progress) })
  tab.click("Logbook")
  expect tab.texts(css(".unfinished button")).sorted() == left.sorted()
}
