// A game in which the player adds up the winds, and says where a balloon will land.
import widgets/toasts
import ./map { MapView }
import ./panel { Panel }
import ./separation
import ./weights

view Page() {
  <div class="page dark">
    <header class="masthead"><h1>"Where the Balloon Comes Down"</h1></header>
    <main class="board">
      <MapView/>
      <Panel/>
    </main>
    <toasts.ToastList/>
  </div>
}
