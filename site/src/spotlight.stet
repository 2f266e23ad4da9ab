// The layer that the player has picked to look at alone.
import ./layers { Layer }

pub var picked: Layer? = none

pub fn toggle(layer: Layer) {
  @picked = if @picked == layer { none } else { layer }
}

pub fn clear() { @picked = none }
