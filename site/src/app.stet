import ./countryside { Countryside }
import ./dealer
import ./game
import ./scenery { Scenery }
import ./separation
import ./weights

view Page() {
  <main class="dark flow">
    <h1>"Where the Balloon Comes Down"</h1>
    <Scenery land={Countryside(1)}/>
  </main>
}
