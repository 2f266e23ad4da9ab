// A level's habits, with their advice and the drill that it calls for.
import ./advice
import ./gauges { Gauges }
import ./habits { Habits }
import ./leaving
import ./odds
import ./round { Level }
import ./session

pub view HabitCard(level: Level, habits: Habits?, on.drill) {
  <section class="habits" aria-label="Your {level.title} habits">
    <h3>"Your {level.title} habits"</h3>
    if habits is some(found) {
      <p class="basis">"These rest on {found.round_count.with_noun("round", "rounds")}."</p>
      <p class="advice">{advice.in_words(found.readings)}</p>
      <Gauges readings={found.readings} earlier={found.earlier else []}/>
      <p class="key">{odds.for_habits(found.readings, found.has_flag_at_edge)}</p>
      if advice.worth_a_remark(found.readings).first() is some(weakest) {
        <button
          class="drill"
          on.click={
            session.start(level, weakest.layer)
            on.drill()
          }
        >
          "Drill the {weakest.layer.name}"
        </button>
        if leaving.is_mid_round {
          <p class="key">"A drill leaves the round that you're playing. {leaving.way_back()}"</p>
        }
      }
    } else {
      <p class="basis">"There are none yet. Finish a round at this level to see them."</p>
    }
  </section>
}
