// The debrief of a whole round.
import ./gauges { Gauges }
import ./habit_card { HabitCard }
import ./history
import ./postcard { Postcard }
import ./remarks { advice, edge_note, odds_condition }
import ./round { flight_count }
import ./score
import ./session
import ./share { ShareButton }
import ./weights { Reading }

pub view Report(readings: [Reading], on.again) {
  live game = session.game
  live habits = history.habits_at(@game.level())

  <main class="board report">
    <section class="findings">
      <div>
        <p class="eyebrow">"Debrief · {session.challenge.title()}"</p>
        <h2 id="score" tabindex="-1" autofocus>
          <span class="points">"{@game.points()}"</span>
          " of {flight_count * score.most_points} points"
        </h2>
        <p class="advice">{advice(readings)}</p>
        if readings.any(reading => reading.is_flatly_off()) {
          <p class="caution">"One round can mislead. Your habits over five rounds are surer."</p>
        }
      </div>
      <h3>"The weight that you gave each layer"</h3>
      <Gauges readings={readings}/>
      <p class="key">
        "100% is the layer's true drift. These weights fit your six flags best, and each whisker shows how far off that fit could be, 39 times in 40. So all the whiskers hold together at least nine times in ten. {odds_condition}"
        if @game.flags.any(weights.is_at_edge) { " " {edge_note(readings)} }
      </p>
      <div class="actions">
        <button class="primary" on.click={on.again()}>"Fly another round"</button>
        <ShareButton/>
      </div>
    </section>
    // One round's habits would only repeat its findings.
    if @habits is some(found) and found.round_count >= 2 {
      <HabitCard level={@game.level()} habits={found}/>
    }
    <ol class="postcards" aria-label="Your flights">
      for outcome in @game.outcomes() { <Postcard outcome={outcome}/> }
    </ol>
  </main>
}
