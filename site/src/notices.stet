// Which saves couldn't be read, and which of those she has yet to dismiss the notice of.
import json { Json }

pub type Save = flags | logbook | removed
pub Save is Json

// A damaged save stays in the browser until it's next written. That may be before she has read its
// notice, or long after she has dismissed it. So the notice is kept apart from `checksums`, which
// has one for each damaged text that she's been given a notice of.
pub type Notices { showing: Set<Save> = Set(), checksums: Map<Save, u32> = Map() }

pub Notices is Json

pub fn Notices.new() -> Notices { Notices {} }

pub fn Notices.shows(self, save: Save) -> Bool { @showing.has(save) }

pub fn Notices.known_damage(self, save: Save) -> u32? { @checksums.get(save) }

// `damage` is the checksum of a text that couldn't be read, or none once the save is whole.
pub fn Notices.note(edit self, save: Save, damage: u32?) {
  // New damage always gets a notice, nothing else does, and no notice is taken away.
  spec is_new = damage is not none and damage != old @known_damage(save)
  claim every other: Save {
    @shows(other) == (old @shows(other) or (other == save and is_new))
  }

  claim every other: Save {
    @known_damage(other) == if other == save { damage } else { old @known_damage(other) }
  }

  if damage is some(checksum) {
    if @known_damage(save) != checksum { @showing.add(save) }
    @checksums[save] = checksum
  } else {
    _ = @checksums.swap_remove(save)
  }
}

pub fn Notices.dismiss(edit self, saves: [Save]) {
  claim every save: Save { @shows(save) == (old @shows(save) and not saves.has(save)) }
  claim every save: Save { @known_damage(save) == old @known_damage(save) }

  @showing.retain(save => not saves.has(save))
}
