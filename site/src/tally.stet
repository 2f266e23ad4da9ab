// The round so far: each flight's points, and their total.
import ./round { flight_count }
import ./session

pub view Tally() {
  live outcomes = session.game.outcomes()

  <div class="tally">
    <ol aria-label="Points for each flight">
      for number in 1..=flight_count {
        is_current = number == session.game.number() and session.game.stage != :finished
        <li aria-current={if is_current { "step" }}>
          if @outcomes.get(number - 1) is some(outcome) { "{outcome.points()}" } else { "–" }
        </li>
      }
    </ol>
    <p class="total">"Total " <strong>"{session.game.points()}"</strong></p>
  </div>
}
