// A game in which the player adds up the winds, and says where a balloon will land.
import icons { Icon }
import widgets/dialog
import widgets/toasts
import ./damage { DamageNotice }
import ./dealer
import ./game { Game }
import ./help { HelpDialog }
import ./levels { LevelDialog }
import ./logbook_dialog { LogbookDialog }
import ./map { MapView }
import ./panel { Panel }
import ./progress { Progress }
import ./report { Report }
import ./saves
import ./scenery { Furrows }
import ./separation  // Nothing calls this proof, so it's imported to have it checked.
import ./session
import ./tally { Tally }

// These cover every handler, task and view, including any that's added later.

// No balloon is launched until its flag has been offered to the save, nor if the save then shows
// that another tab has launched that flight.
claim before Game.play(game, move) {
  if move == :launch and game.draft is some(flag) {
    any saves.add_flags(_, flags) returned kept {
      flags == game.flags + [flag]
        and (kept.size < flags.size or (kept.size == flags.size and kept.last() == flag))
    }
  }
}

// No round is removed without a question that she said yes to.
claim before saves.remove(_) { dialog.confirm returned true }

// Nothing else is saved. The first four only add to what's there, and the last two save notices.
claim never uses Storage.set except [
  saves.add_flags,
  saves.note_plan,
  saves.log,
  saves.remove,
  saves.note_damage,
  saves.dismiss,
]

// Nothing deals the round a second time, to look at what the game holds back.
claim never uses dealer.deal except [Progress.game_for]

type Sheet = help | logbook | levels

var sheet: Sheet? = none

view Page() {
  // A held Enter would otherwise launch the balloon, and then skip its flight and its debrief.
  <div
    class="page dark"
    on.keydown={if event.repeat and event.key == "Enter" { event.prevent_default() }}
  >
    <header class="masthead">
      <h1>"Where the Balloon Comes Down"</h1>
      if session.challenge.drill is some(layer) {
        <p class="drill-name" aria-hidden="true">"Drill of the {layer.name}"</p>
      }
      <Tally/>
      <nav>
        <Opener opens={:help} label="How to play"><Icon name={icons.circle_question_mark}/></Opener>
        <Opener opens={:logbook} label="Logbook"><Icon name={icons.notebook_text}/></Opener>
        <Opener opens={:levels} label="New round"><Icon name={icons.wind}/></Opener>
      </nav>
    </header>
    <DamageNotice/>
    if session.game.stage == :finished and session.readings is some(readings) {
      <Report readings={readings} on.again={@sheet = :levels}/>
    } else {
      <main class="board">
        <MapView/>
        <Panel/>
      </main>
    }
    match @sheet {
      some(:help) => <HelpDialog on.close={@sheet = none}/>
      some(:logbook) => <LogbookDialog on.close={@sheet = none}/>
      some(:levels) => <LevelDialog on.close={@sheet = none}/>
      none => {}
    }
    <dialog.ConfirmDialog/>
    <Furrows/>
    <toasts.ToastList/>
  </div>
}

// On a narrow screen, only the icon shows.
view Opener(opens: Sheet, label: Str, children: view()) {
  <button class="ghost" aria-label={label} on.click={@sheet = opens}>
    children()
    <span class="opener-label">{label}</span>
  </button>
}
