// A game in which the player adds up the winds, and says where a balloon will land.
import widgets/toasts
import ./map { MapView }
import ./panel { Panel }
import ./report { Report }
import ./scenery { Furrows }
import ./separation
import ./session
import ./tally { Tally }

view Page() {
  // A held Enter would otherwise launch the balloon, and then skip its flight and its debrief.
  <div
    class="page dark"
    on.keydown={if event.repeat and event.key == "Enter" { event.prevent_default() }}
  >
    <header class="masthead">
      <h1>"Where the Balloon Comes Down"</h1>
      <Tally/>
    </header>
    if session.game.stage == :finished {
      <Report/>
    } else {
      <main class="board">
        <MapView/>
        <Panel/>
      </main>
    }
    <Furrows/>
    <toasts.ToastList/>
  </div>
}
