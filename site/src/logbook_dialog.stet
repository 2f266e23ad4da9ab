// The logbook: her habits, her finished rounds, and a way back to the unfinished.
import fields
import locale
import extra/data_table
import widgets/dialog
import widgets/tabs
import ./challenge { Challenge }
import ./habit_card { HabitCard }
import ./history
import ./layers { Layer }
import ./logbook { Entry }
import ./round { Level, flight_count }
import ./saves
import ./session

data Row {
  challenge: Challenge,
  finished: Moment,
  level: Text,
  points: Int,
  puffs: Int?,
  rolls: Int?,
  scales: Int?,
  wisps: Int?,
}

Row is fields.Fields

fn row_for(entry: Entry) -> Row {
  Row {
    challenge: entry.challenge,
    finished: entry.finished,
    level: entry.challenge.title(),
    points: entry.points,
    puffs: entry.percents.get(0),
    rolls: entry.percents.get(1),
    scales: entry.percents.get(2),
    wisps: entry.percents.get(3),
  }
}

// Such as "Pilot, sky 40, 145 points".
fn Row.name(self) -> Text {
  "{@level}, sky {@challenge.seed}, {@points.with_noun("point", "points")}"
}

fn Row.button_id(self) -> HtmlName {
  "remove-{@challenge.level.name}-{@challenge.seed}-{@challenge.drill?.name else "plain"}"
}

pub view LogbookDialog(on.close) {
  live columns = [
    data_table.column("finished", "Date"),
    data_table.column("level", "Level"),
    data_table.column("points", "Points", numeric: true),
  ]
    + Layer.all.map(layer => data_table.column(layer.name, "{layer.title} %", numeric: true))
    + [data_table.actions_column("Remove", width: 96)]
  live rows = history.kept.entries.map(row_for)
  live table =
    data_table.table(@rows, row => row.challenge.query(), @columns, default_sort: "-finished")

  action ask_to_remove(row: Row) {
    skip if running

    place = @table.matching_rows().find(row) else return
    is_sure = await dialog.confirm(
      "Remove this round?",
      detail: "{row.name()}. It will leave your logbook, and won't count toward your habits. This can't be undone.",
      accept: "Remove",
      decline: "Keep it",
      is_destructive: true,
    )
    if not is_sure { return }
    saves.remove(row.challenge)

    // Its button goes with it, so the focus moves to the row that takes its place, or the last.
    left = @table.matching_rows()
    Window.focus((left.get(place) else left.last())?.button_id() else "your-rounds")
  }

  <dialog.Dialog class="logbook" aria-label="Logbook" on.close={on.close()}>
    <h2 tabindex="-1" autofocus>"Logbook"</h2>
    <HabitTabs on.drill={on.close()}/>
    <h3 id="your-rounds" tabindex="-1">"Your rounds"</h3>
    <p class="muted">
      "Your first finish of each round, with the weight that you gave each layer."
    </p>
    <data_table.Table
      table={@table}
      label="Finished rounds"
      empty="Finish six flights, and they'll be logged here."
    >
      view cell(row, field) {
        match field {
          "finished" => "{locale.moment_date(row.finished)}"
          "actions" => <button
            id={row.button_id()}
            class="small"
            aria-label="Remove {row.name()}"
            on.click={ask_to_remove(row)}
          >
            "Remove"
          </button>
          else => "{@table.cell_text(row, field)}"
        }
      }
    </data_table.Table>
    if @table.page_count > 1 { <data_table.Footer table={@table}/> }
    <Unfinished on.pick={on.close()}/>
    <footer><button on.click={on.close()}>"Close"</button></footer>
  </dialog.Dialog>
}

view HabitTabs(on.drill) {
  var level = session.challenge.level
  live habits = history.habits_at(@level)

  <tabs.Tabs
    id="habits"
    aria-label="Habits by level"
    items={Level.all}
    selected={@level}
    on.select={@level = value}
  >
    view label(choice) { {choice.title} }
  </tabs.Tabs>
  <tabs.Panel id="habits">
    <HabitCard level={@level} habits={@habits} on.drill={on.drill()}/>
  </tabs.Panel>
}

view Unfinished(on.pick) {
  live others = saves.progress.begun().filter(other => other != session.challenge)
  live challenges = history.offered(@others).reversed()

  if @challenges.is_empty() { return }
  <h3>"Go on with a round that you left"</h3>
  <div class="unfinished">
    for challenge in @challenges key challenge.query() {
      <button
        on.click={
          session.take_up(challenge)
          on.pick()
        }
      >
        "{challenge.title()}, sky {challenge.seed}: {history.flights_flown(challenge)} of {flight_count} flown"
      </button>
    }
  </div>
}
