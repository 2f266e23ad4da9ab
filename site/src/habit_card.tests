import test_tabs { BrowserTab, css, role, wait }
import ./careers { Career, Saves, launched, shaky_career, shaky_habits, wild_challenge, wild_flags }
import ./challenge { Challenge }
import ./ground { Vector }
import ./opening { open_game, open_saved }
import ./player { no_habits_yet, play_flight, read_habits, remove_round }
import ./samples { middle, places, shaky_flags }
import ./screens { screens }

with test_tabs

fn expect_shaky_habits(tab: BrowserTab, place: Str) {
  expect read_habits(tab, place, "h3") == ["Your Pilot habits"]
  expect read_habits(tab, place, ".basis") == ["These rest on 5 rounds."]
  expect read_habits(tab, place, ".figure") == shaky_habits
  expect read_habits(tab, place, ".verdict")
    == ["too little", "about right", "about right", "about right"]
  expect read_habits(tab, place, ".advice")
    == ["You gave the puffs too little weight, as if ten minutes in them were 8."]
  expect read_habits(tab, place, "button") == ["Drill the puffs"]
}

test "the debrief and the logbook show the habits of five rounds, at their level alone" {
  // The page logs the fifth round itself.
  var career = shaky_career(24)
  last = Challenge { level: :pilot, seed: 25 }
  career.progress.note(last, shaky_flags(last, puffs: 0.75))
  tab = open_saved(career.saves())
  expect tab.texts(css(".findings .verdict")).last() == "maybe too little"
  expect_shaky_habits(tab, "main")
  tab.click("Logbook")
  expect_shaky_habits(tab, "dialog")
  for level in ["Student", "Ace"] {
    tab.click(role(:tab, level))
    expect read_habits(tab, "dialog", "> *") == [no_habits_yet, "Your {level} habits"]
  }
}

// The build from before there were habits or drills wrote these, for the same five rounds.
const old_save = """
  \{"challenge":\{"level":"pilot","seed":25},
    "flags":[\{"x":3603,"y":2439},\{"x":3347,"y":2051},\{"x":4542,"y":2209},
      \{"x":784,"y":2815},\{"x":3466,"y":3049},\{"x":3430,"y":1354}],
    "earlier":[
      [\{"level":"pilot","seed":21},
        [\{"x":3399,"y":1708},\{"x":2479,"y":4420},\{"x":5315,"y":3448},
        \{"x":3455,"y":470},\{"x":3224,"y":4081},\{"x":3231,"y":4459}]],
      [\{"level":"pilot","seed":22},
        [\{"x":6546,"y":1583},\{"x":5617,"y":3356},\{"x":4949,"y":1276},
        \{"x":6895,"y":2135},\{"x":6887,"y":1845},\{"x":3273,"y":2382}]],
      [\{"level":"pilot","seed":23},
        [\{"x":5240,"y":2663},\{"x":4702,"y":3683},\{"x":4606,"y":1813},
        \{"x":2530,"y":1818},\{"x":5866,"y":5703},\{"x":1889,"y":1600}]],
      [\{"level":"pilot","seed":24},
        [\{"x":6412,"y":4101},\{"x":1779,"y":3447},\{"x":5054,"y":3179},
        \{"x":3482,"y":4120},\{"x":4842,"y":2428},\{"x":3558,"y":1166}]]],
    "plans_seen":[]}
  """

const old_logbook = """
  \{"entries":[
    \{"challenge":\{"level":"pilot","seed":21},"finished":"2027-01-04T15:13:20.000Z",
      "points":436,"percents":[71,108,129,81]},
    \{"challenge":\{"level":"pilot","seed":22},"finished":"2027-01-04T16:13:20.000Z",
      "points":445,"percents":[76,99,108,106]},
    \{"challenge":\{"level":"pilot","seed":23},"finished":"2027-01-04T17:13:20.000Z",
      "points":451,"percents":[80,109,94,121]},
    \{"challenge":\{"level":"pilot","seed":24},"finished":"2027-01-04T18:13:20.000Z",
      "points":454,"percents":[84,100,86,90]},
    \{"challenge":\{"level":"pilot","seed":25},"finished":"2027-01-04T19:13:20.000Z",
      "points":438,"percents":[73,95,91,91]}]}
  """

test "rounds that were finished before there were habits count, and can be removed" {
  tab = open_saved(Saves { flags: old_save, logbook: old_logbook })
  tab.click("Logbook")
  for place in ["main", "dialog"] { expect_shaky_habits(tab, place) }
  remove_round(tab, "Pilot, sky 21, 436 points")
  expect read_habits(tab, "dialog", ".figure") == ["78% ± 21", "101% ± 17", "95% ± 20", "106% ± 14"]
}

test "neither an unfinished round nor one at another level moves her habits" {
  var career = shaky_career(25)
  career.progress.note(Challenge { level: :pilot, seed: 40 }, List.filled(5, middle))
  career.progress.note(Challenge { level: :ace, seed: 67 }, List.filled(6, middle))
  tab = open_saved(career.saves())
  expect tab.texts(css(".eyebrow")) == ["Debrief · Ace"] and tab.count(css(".habits")) == 0
  tab.click("Logbook")
  expect read_habits(tab, "dialog", ".basis") == ["These rest on 1 round."]
  expect read_habits(tab, "dialog", ".figure") == ["41% ± 92", "30% ± 87", "91% ± 111", "92% ± 99"]
  expect read_habits(tab, "dialog", "button") == ["Drill the rolls"]
  tab.click(role(:tab, "Pilot"))
  expect_shaky_habits(tab, "dialog")
}

test "a round counts once its last balloon has landed, in every tab" {
  var career = shaky_career(25)
  career.progress.note(Challenge { level: :pilot, seed: 40 }, List.filled(5, Vector {
    x: 900,
    y: 900,
  }))

  tab = open_saved(career.saves())
  other = open_game("/?level=pilot&sky=1")
  other.click("Logbook")
  tab.click("See the pilot's plan")
  tab.press("up")
  tab.click("Launch")
  expect_shaky_habits(other, "dialog")
  tab.click("Skip to the landing")
  tab.click("See the debrief")
  expect read_habits(other, "dialog", ".figure") != shaky_habits
  expect read_habits(other, "dialog", ".figure") == read_habits(tab, "main", ".figure")
}

test "the oldest round drops out, and the five before show once there are ten" {
  sixth = open_saved(shaky_career(26).saves())
  expect read_habits(sixth, "main", ".figure")[0] == "83% ± 17"
  expect read_habits(sixth, "main", ".verdict")[0] == "maybe too little"
  ninth = open_saved(shaky_career(29).saves())
  expect read_habits(ninth, "main", ".figure").size == 4 and ninth.count(css(".earlier")) == 0
  tab = open_saved(shaky_career(30).saves())
  tab.click("Logbook")
  for place in ["main", "dialog"] {
    expect read_habits(tab, place, ".basis") == ["These rest on 5 rounds."]
    expect read_habits(tab, place, ".figure") == ["99% ± 14", "107% ± 15", "94% ± 17", "96% ± 12"]
    expect read_habits(tab, place, ".verdict") == List.filled(4, "about right")
    expect read_habits(tab, place, ".earlier")
      == shaky_habits.map(it => "The five rounds before: {it}")
    expect read_habits(tab, place, "button").is_empty()
  }
}

test "the logbook's button drills the layer that the advice names first, at the habits' level" {
  flags =
    places([(2617, 4599), (1219, 3857), (2735, 2028), (6087, 2664), (6154, 1205), (4477, 914)])
  tab = open_saved(launched(Challenge { level: :student, seed: 77 }, flags))
  tab.click("Logbook")
  expect read_habits(tab, "dialog", ".advice") == tab.texts(css(".findings .advice"))
  expect not tab.has_text(css(".habits"), "leaves the round")
  tab.visit("/?level=ace&sky=5")
  play_flight(tab)
  tab.click("Logbook")
  tab.click(role(:tab, "Student"))
  expect tab.has_text(css(".habits"), "leaves the round")
  tab.click("Drill the puffs")
  expect tab.texts(css(".eyebrow")) == ["Flight 1 of 6 · Student drill of the puffs"]
  expect tab.count(css("dialog")) == 0
}

test "the debrief has habits from the second round, a drill counts, and the button starts another" {
  var career = shaky_career(21)
  expect open_saved(career.saves()).count(css(".habits")) == 0
  drill = Challenge { level: :pilot, seed: 21, drill: :puffs }
  career.finish(drill, shaky_flags(drill, puffs: 0.5))
  tab = open_saved(career.saves())
  expect read_habits(tab, "main", ".basis") == ["These rest on 2 rounds."]
  tab.click("Drill the puffs")
  expect tab.texts(css(".eyebrow")) == ["Flight 1 of 6 · Pilot drill of the puffs"]
}

test "rounds whose flags have been lost stay in the table, and are passed over" {
  var career = Career { logbook: shaky_career(25).logbook }
  tab = open_saved(career.saves())
  tab.click("Logbook")
  tab.click(role(:tab, "Pilot"))
  expect tab.count(css("tbody tr")) == 5 and read_habits(tab, "dialog", ".basis") == [no_habits_yet]
  next = Challenge { level: :pilot, seed: 26 }
  career.progress.note(next, shaky_flags(next))
  again = open_saved(career.saves())
  again.click("Logbook")
  expect again.count(css("tbody tr")) == 6
  expect read_habits(again, "dialog", ".basis") == ["These rest on 1 round."]
}

test "on any phone, the habits are below the findings, and nothing scrolls sideways" {
  set_time_limit(3m)
  var wild = Career {}
  wild.finish(wild_challenge, wild_flags)
  wild.finish(Challenge { level: :ace, seed: 68 }, List.filled(6, Vector {}))
  career = if each(true, false) { shaky_career(30) } else { wild }
  tab = open_saved(career.saves())
  tab.click("Logbook")
  wait(1s)
  expect tab.count(css(".habits .gauges")) == 2
  for (width, height) in screens {
    tab.resize(width, height)
    expect not tab.overflows_horizontally(css("html, dialog, .habits, .gauges"))
    findings = tab.bounding_box(css(".findings"))
    expect tab.bounding_box(css("main .habits")).y >= findings.y + findings.height + 16.0
    expect tab.bounding_box(css("dialog li:first-child .gauge")).width >= 100.0
  }
}
