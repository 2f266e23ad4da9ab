// A game in which the player adds up the winds, and says where a balloon will land.
import icons { Icon }
import widgets/toasts
import ./levels { LevelDialog }
import ./map { MapView }
import ./panel { Panel }
import ./report { Report }
import ./scenery { Furrows }
import ./separation
import ./session
import ./tally { Tally }

type Sheet = levels

var sheet: Sheet? = none

view Page() {
  // A held Enter would otherwise launch the balloon, and then skip its flight and its debrief.
  <div
    class="page dark"
    on.keydown={if event.repeat and event.key == "Enter" { event.prevent_default() }}
  >
    <header class="masthead">
      <h1>"Where the Balloon Comes Down"</h1>
      <Tally/>
      <nav>
        <button class="ghost" on.click={@sheet = :levels}>
          <Icon name={icons.wind}/><span>"New round"</span>
        </button>
      </nav>
    </header>
    if session.game.stage == :finished {
      <Report on.again={@sheet = :levels}/>
    } else {
      <main class="board">
        <MapView/>
        <Panel/>
      </main>
    }
    if @sheet == :levels { <LevelDialog on.close={@sheet = none}/> }
    <Furrows/>
    <toasts.ToastList/>
  </div>
}
