import ./dealer
import ./separation

view Page() {
  <main class="flow">
    <h1>"Where the Balloon Comes Down"</h1>
  </main>
}
