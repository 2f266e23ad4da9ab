// The strip, which has a lane for each layer, with the highest on top.
import ./clouds { Glyph }
import ./layers { Layer }
import ./session
import ./words

pub view Strip() {
  <div class="strip">
    <div class="lanes" role="group" aria-label="Look at one layer alone">
      for layer in session.game.round.level.layers().reversed() { <Lane layer={layer}/> }
    </div>
    <div class="track">
      <p class="sealed">"The pilot is still planning."</p>
    </div>
  </div>
}

view Lane(layer: Layer) {
  <button
    class="lane plain"
    aria-label={layer.title}
    aria-pressed={session.spotlight == layer}
    on.click={session.toggle_spotlight(layer)}
  >
    <Glyph layer={layer}/>
    <span>{layer.title} <small>{words.distance(layer.meters_up)}</small></span>
  </button>
}
