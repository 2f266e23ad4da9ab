import ./dealer
import ./game
import ./separation
import ./weights

view Page() {
  <main class="flow">
    <h1>"Where the Balloon Comes Down"</h1>
  </main>
}
