// The dialog that starts a new round.
import widgets/dialog
import ./clouds { Glyph }
import ./leaving
import ./round { Level }
import ./session

table blurb(level: Level) -> Str {
  :student => "Three heights and three legs."
  :pilot   => "Four heights, and five legs that come back to one of them."
  :ace     => "Four heights and six legs, and the clouds vanish when you see the plan."
}

pub view LevelDialog(on.close) {
  <dialog.Dialog aria-label="New round" on.close={on.close()}>
    <h2 tabindex="-1" autofocus>"New round"</h2>
    if leaving.is_mid_round {
      <p class="alert warning">"This leaves the round that you're playing. {leaving.way_back()}"</p>
    }
    <div class="levels">
      for level in Level.all {
        <button
          class="level"
          aria-label={level.title}
          aria-describedby="about-{level.name}"
          on.click={
            session.start(level)
            on.close()
          }
        >
          <strong>{level.title}</strong>
          <span class="glyphs">
            for layer in level.layers() { <Glyph layer={layer}/> }
          </span>
          <small id="about-{level.name}">{blurb(level)}</small>
        </button>
      }
    </div>
    <h3>"Or drill one layer"</h3>
    <p class="muted">
      "In every flight of a drill, the pilot spends the most minutes in its layer."
    </p>
    for level in Level.all { <Drills level={level} on.start={on.close()}/> }
    <footer><button on.click={on.close()}>"Cancel"</button></footer>
  </dialog.Dialog>
}

view Drills(level: Level, on.start) {
  <div class="drills">
    <h4>{level.title}</h4>
    for layer in level.layers() {
      <button
        aria-label="{level.title} drill of the {layer.name}"
        on.click={
          session.start(level, layer)
          on.start()
        }
      >
        <Glyph layer={layer}/>
        {layer.title}
      </button>
    }
  </div>
}
