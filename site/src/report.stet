// The debrief of a whole round.
import ./advice
import ./gauges { Gauges }
import ./habit_card { HabitCard }
import ./history
import ./odds
import ./postcard { Postcard }
import ./round { flight_count }
import ./score
import ./session
import ./share { ShareButton }
import ./verdicts { Reading }
import ./weights

pub view Report(readings: [Reading], on.again) {
  live game = session.game
  live habits = history.habits_at(@game.level())

  <main class="board report">
    <section class="findings">
      <div>
        <p class="eyebrow">"Debrief · {session.challenge.title()}"</p>
        <h2 id="score" tabindex="-1" autofocus>
          <span class="points">"{@game.points()}"</span>
          " of {flight_count * score.most_points} points"
        </h2>
        <p class="advice">{advice.in_words(readings)}</p>
        if readings.any(reading => reading.is_flatly_off()) {
          <p class="caution">"One round can mislead. Your habits over five rounds are surer."</p>
        }
      </div>
      <h3>"The weight that you gave each layer"</h3>
      <Gauges readings={readings}/>
      <p class="key">{odds.for_round(readings, @game.flags.any(weights.is_at_edge))}</p>
      <div class="actions">
        <button class="primary" on.click={on.again()}>"Fly another round"</button>
        <ShareButton/>
      </div>
    </section>
    // One round's habits would only repeat its findings.
    if @habits is some(found) and found.round_count >= 2 {
      <HabitCard level={@game.level()} habits={found}/>
    }
    <ol class="postcards" aria-label="Your flights">
      for outcome in @game.outcomes() { <Postcard outcome={outcome}/> }
    </ol>
  </main>
}
