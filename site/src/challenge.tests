import test_tabs { BrowserTab, css, wait }
import ./careers { Saves, launched, missed_by }
import ./drawing { Point }
import ./ground { Vector }
import ./opening { open_game, open_saved }
import ./player { fly_with_flag, place_of, play_flight, read_plan }
import ./screens { expect_in_sight, screens }

with test_tabs

const drill_link = "/?level=pilot&sky=77&drill=puffs"

// The winds, the launch and the plan of each flight, as the page shows them.
fn read_round(tab: BrowserTab) -> List<(List<Text>, Point, List<(Text, F64)>)> {
  List.filled_by(6, _ => {
    winds = tab.texts(css("#winds li"))
    tab.click("See the pilot's plan")
    seen = (winds, place_of(tab, ".launch"), read_plan(tab))
    tab.press("up")
    for step in ["Launch", "Skip to the landing"] { tab.click(step) }
    tab.click(css("#advance"))
    seen
  })
}

test "a drill's link gives everyone the same flights, with the most minutes in its layer" {
  set_time_limit(2m)
  flights = read_round(open_game(drill_link))
  expect read_round(open_game(drill_link, browser: "another")) == flights
  for (_, _, plan) in flights {
    var stays = Map<Text, F64>()
    for (name, minutes) in plan { stays.get_or_insert(name, 0.0) += minutes }
    expect plan.size == 5 and stays.size == 4
    expect stays.all((name, minutes) => name == "puffs" or minutes < (stays.get("puffs") else 0.0))
  }
}

test "a drill is named, saved, resumed, logged and shared apart from its plain sky" {
  set_time_limit(2m)
  tab = open_saved(missed_by(Challenge { level: :pilot, seed: 77 }, List.filled(6, Vector {})))
  wait(1m)
  tab.visit(drill_link)
  expect tab.texts(css(".eyebrow")) == ["Flight 1 of 6 · Pilot drill of the puffs"]
  for _ in 0..2 { play_flight(tab) }
  tab.reload()
  expect tab.texts(css(".eyebrow")) == ["Flight 3 of 6 · Pilot drill of the puffs"]
  tab.visit("/?level=pilot&sky=77&drill=rolls")
  expect tab.texts(css(".eyebrow")) == ["Flight 1 of 6 · Pilot drill of the rolls"]
  for step in ["Logbook", "Pilot drill of the puffs, sky 77: 2 of 6 flown"] { tab.click(step) }
  for _ in 0..4 { play_flight(tab) }

  // It can't be flown again.
  tab.visit(drill_link)
  expect tab.texts(css(".eyebrow")) == ["Debrief · Pilot drill of the puffs"]
  expect tab.texts(css(".findings h2")) == ["600 of 600 points"]
  tab.click("Challenge a friend")
  expect (tab.copied() else "").ends_with(drill_link)
  tab.click("Logbook")
  expect tab.texts(css("tbody td:nth-child(2)")) == ["Pilot drill of the puffs", "Pilot"]
  expect tab.texts(css("dialog .basis")) == ["These rest on 2 rounds."]
}

test "a link that's been garbled starts an ordinary round" {
  tab = open_game("/?level=ace&sky=99999999999999999999")
  expect tab.has_text(css(".eyebrow"), "Student")
}

test "a link whose drill isn't a layer of its level opens what any bad link does" {
  link = each(
    "/?level=captain&sky=77",
    "/?level=student&sky=77&drill=wisps",
    "/?level=pilot&sky=77&drill=fog",
    "/?level=pilot&sky=77&drill=",
  )

  tab = open_game(link)
  expect tab.texts(css(".eyebrow")) == ["Flight 1 of 6 · Student"]
  tab.visit("/?level=ace&sky=5")
  fly_with_flag(tab, Point { x: 400.0, y: 300.0 })
  tab.visit(link)
  expect tab.texts(css(".eyebrow")) == ["Flight 2 of 6 · Ace"]
}

test "a save of a drill that its level doesn't have starts afresh" {
  tab = open_saved(Saves { flags: `{"challenge":{"level":"student","seed":1,"drill":"wisps"}}` })
  expect tab.texts(css(".eyebrow")) == ["Flight 1 of 6 · Student"]
}

test "on any phone, a drill's name is in sight with the map, the plan and the button" {
  set_time_limit(3m)

  // A total of three digits leaves the name the least room.
  challenge = Challenge { level: each(Level.all), seed: 77, drill: :scales }
  tab = open_saved(
    launched(challenge, challenge.round().flights[..5].map(flight => flight.landing()))
  )
  for step in ["See the pilot's plan", "Map", "Launch", "Skip to the landing"] {
    for screen in screens {
      tab.resize(screen.0, screen.1)
      name = if tab.bounding_box(css(".eyebrow")).width > 1.0 { ".eyebrow" } else { ".drill-name" }
      expect tab.texts(css(name))[0].lower_ascii().ends_with("drill of the scales")
      expect_in_sight(tab, [name, ".tally", "nav", ".map", ".strip", "#advance"], screen)
    }

    tab.click(step)
  }
}
