// Tells her of a save that couldn't be read when the page opened. One that's damaged later loses
// nothing while the page stays open, since its slot keeps the last value, and saves that again.
import crc
import storage
import ./notices { Notices, Save }
import ./session

table loss(save: Save) -> Str {
  :flags   => "Your saved flags couldn't be read, so your habits and unfinished rounds start afresh."
  :logbook => "Your logbook couldn't be read, so its table and your habits start afresh."
  :removed => "Your list of removed rounds couldn't be read, so any removed rounds are back."
}

// None of her own work is lost if this can't be saved, so she isn't told that it was.
live saved = storage.slot("balloon.notices", Notices(), shows_notice: false)

// Each save's slot has one of these beside it.
pub helper watch(save: Save, key: Str, is_unreadable: Bool) {
  // This is read before any task runs, since one may save over the damage at once.
  var found = if is_unreadable { checksum_of(key) } else { none }

  task report {
    restart on is_unreadable

    if @found.take() is some(checksum) { note(save, checksum) }
    if not is_unreadable { note(save, none) }
  }
}

fn checksum_of(key: Str) -> u32? { crc.crc32(0, try Storage.get(:local, key)) }

fn note(save: Save, damage: u32?) {
  if @saved.value.known_damage(save) != damage { @saved.change(it => it.note(save, damage)) }
}

fn dismiss(take saves: List<Save>) {
  @saved.change(it => it.dismiss(saves))

  // The button goes with the notice, so the focus moves to what she'd use next.
  Window.focus(match session.game.stage {
    :planning => "sky"
    :finished => "score"
    else => "advance"
  })
}

// This is part of the page, since a toast that stayed would cover the map on a phone.
pub view DamageNotice() {
  live saves = Save.all.filter(save => @saved.value.shows(save))

  if @saves.is_empty() { return }
  <div class="alert warning damage" role="alert">
    <div>
      for save in @saves { <p>{loss(save)}</p> }
    </div>
    <button class="small" on.click={dismiss(@saves)}>"Dismiss"</button>
  </div>
}
