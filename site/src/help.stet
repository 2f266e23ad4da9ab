// How to play, with a worked example.
import widgets/dialog
import ./drawing { point }
import ./flight { Flight, Leg, Winds }
import ./ground { Vector }
import ./markers { Balloon, LaunchField }
import ./route { Route }
import ./score { bullseye_meters, meters_per_point, most_points }

const example = Flight.of(
  Vector { x: 1000, y: 1800 },
  Winds {
    puffs: Vector { x: 300 },
    rolls: Vector { x: 150, y: -200 },
    scales: Vector { x: 320, y: 130 },
    wisps: Vector {},
  },
  [
    Leg { layer: :puffs, minutes: 5 },
    Leg { layer: :rolls, minutes: 3 },
    Leg { layer: :scales, minutes: 5 },
  ],
) else panic("the example leaves the map")

pub view HelpDialog(on.close) {
  <dialog.Dialog aria-label="How to play" on.close={on.close()}>
    <h2 tabindex="-1" autofocus>"How to play"</h2>
    <figure>
      <svg viewBox="70 100 420 105" aria-hidden="true">
        <LaunchField at={point(example.launch)}/>
        <Route flight={example} minute={F64(example.minutes())} flag={none}/>
        <Balloon at={point(example.landing())} height={0.0}/>
      </svg>
      <figcaption>
        "Five minutes in the puffs, three in the rolls and five in the scales."
      </figcaption>
    </figure>
    <ol>
      <li>
        <strong>"Watch. "</strong>
        "Each shape of cloud rides its own wind. It drifts as far in a second as the balloon would in a minute."
      </li>
      <li>
        <strong>"Add. "</strong>
        "The strip shows the minutes that the pilot will spend in each layer. Climbs and descents take no time."
      </li>
      <li>
        <strong>"Plant. "</strong>
        "Click or drag on the map. Or use the arrow keys, with Shift for long steps, and Enter to launch."
      </li>
      <li>
        <strong>"Learn. "</strong>
        "After six flights, the debrief shows which layers you give too much or too little weight."
      </li>
      <li>
        <strong>"Look back. "</strong>
        "One round is little to go on, so the logbook shows your habits at each level, from your latest five rounds there."
      </li>
      <li>
        <strong>"Drill. "</strong>
        "In a drill, the pilot spends the most minutes in one layer. Start one from your habits, or from “New round”."
      </li>
      <li>
        <strong>"Remove. "</strong>
        "If a friend had a go, remove that round from the logbook, and it won't count toward your habits. That can't be undone."
      </li>
    </ol>
    <p class="muted">
      "A flag within {bullseye_meters} m scores {most_points} points, and each further {meters_per_point} m costs one."
    </p>
    <footer><button class="primary" on.click={on.close()}>"Got it"</button></footer>
  </dialog.Dialog>
}
