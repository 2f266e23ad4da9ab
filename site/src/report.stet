// The debrief of a whole round.
import ./gauges { Gauges }
import ./postcard { Postcard }
import ./round { flight_count }
import ./score
import ./session
import ./share { ShareButton }
import ./weights { Reading }

pub view Report(readings: [Reading], on.again) {
  live game = session.game

  <main class="board report">
    <section class="findings">
      <div>
        <p class="eyebrow">"Debrief · {session.challenge.title()}"</p>
        <h2 tabindex="-1" autofocus>
          <span class="points">"{@game.points()}"</span>
          " of {flight_count * score.most_points} points"
        </h2>
        <p class="advice">{advice(readings)}</p>
      </div>
      <h3>"The weight that you gave each layer"</h3>
      <Gauges readings={readings}/>
      <p class="key">
        "100% is the layer's true drift. These weights fit your six flags best, and each whisker shows how far off that fit could be, 39 times in 40. So all the whiskers hold together at least nine times in ten."
        if @game.flags.any(weights.is_at_edge) { " " {edge_note(readings)} }
      </p>
      <div class="actions">
        <button class="primary" on.click={on.again()}>"Fly another round"</button>
        <ShareButton/>
      </div>
    </section>
    <ol class="postcards" aria-label="Your flights">
      for outcome in @game.outcomes() { <Postcard outcome={outcome}/> }
    </ol>
  </main>
}

fn edge_note(readings: [Reading]) -> Str {
  if readings.any(reading => reading.margin is none) {
    "Too many of your flags were at the map's edge for that, so these weights are only a hunch."
  } else {
    "A flag at the map's edge may have been meant to go further, so it only counts along that edge."
  }
}

fn advice(readings: [Reading]) -> Text {
  if readings.all(reading => reading.verdict() == :about_right) {
    return "On the whole, you gave every layer about the right weight."
  }

  named = weights.worth_a_remark(readings)
  habit = named.first() else return "Your flags show no habit, but they can't rule one out."
  opening = if habit.verdict().is_sure { "You gave" } else { "You may have given" }
  minutes = (habit.weight * 10.0).round().to_int_clamped()
  effect = if minutes > 0 {
    "as if ten minutes in them were {minutes}"
  } else if minutes == 0 {
    "as if they stood still"
  } else {
    "as if they blew the other way"
  }

  first = "{opening} {fault(habit)}, {effect}."
  var others = named[1..].map(fault)
  last = others.pop() else return first
  if others.is_empty() { return "{first} You also gave {last}." }
  "{first} You also gave {others.join(", ")} and {last}."
}

fn fault(habit: Reading) -> Text {
  "the {habit.layer.name} {if habit.percent() > 100 { "too much" } else { "too little" }} weight"
}
