// All that the page keeps in the browser, and the only functions that write there. package.stet
// says who may call them.
import crc
import storage
import ./challenge { Challenge }
import ./game { Flags }
import ./logbook { Entry, Logbook, Removed }
import ./notices { Notices, Save }
import ./progress { Progress }

// The compiler can only check a slot's saved type if its key is a constant.
const flags_key = "balloon.round"
const logbook_key = "balloon.logbook"
const removed_key = "balloon.removed"

live flags_slot = storage.slot(flags_key, Progress())
live logbook_slot = storage.slot(logbook_key, Logbook())

// This has a key of its own, since a tab that's still running an older page would drop it from the
// logbook at its next save, and the rounds would come back.
live removed_slot = storage.slot(removed_key, Removed())

// None of her own work is lost if this can't be saved, so she isn't told that it was.
live notices_slot = storage.slot("balloon.notices", Notices(), shows_notice: false)

pub live progress = @flags_slot.value
pub live logbook = @logbook_slot.value
pub live removed = @removed_slot.value

// Catches up with any flags that were saved while this tab was asleep.
pub fn read_flags_again() { @flags_slot.read_again() }

// Makes this the latest round. It returns the flags that are now saved for it, which may be another
// tab's.
pub fn add_flags(challenge: Challenge, take flags: Flags) -> Flags {
  @flags_slot.change(it => it.note(challenge, flags))
  @progress.flags_for(challenge)
}

pub fn note_plan(challenge: Challenge, number: Int) {
  @flags_slot.change(it => it.note_plan(challenge, number))
}

pub fn log(take entry: Entry) { @logbook_slot.change(it => it.add(entry)) }

pub fn remove(challenge: Challenge) { @removed_slot.change(it => it.add(challenge)) }

// The saves whose damage she has yet to dismiss the notice of.
pub live damaged = Save.all.filter(save => @notices_slot.value.shows(save))

live flags_damage = watch(:flags, flags_key, @flags_slot.is_unreadable)
live logbook_damage = watch(:logbook, logbook_key, @logbook_slot.is_unreadable)
live removed_damage = watch(:removed, removed_key, @removed_slot.is_unreadable)

// Notes a save that couldn't be read when the page opened. One that's damaged later loses nothing
// while the page stays open, since its slot keeps the last value, and saves that again.
helper watch(save: Save, key: Str, is_unreadable: Bool) {
  // This is read before any task runs, since one may save over the damage at once.
  var found = if is_unreadable { checksum_of(key) } else { none }

  task report {
    restart on is_unreadable

    if @found.take() is some(checksum) { note_damage(save, checksum) }
    if not is_unreadable { note_damage(save, none) }
  }
}

fn checksum_of(key: Str) -> u32? { crc.crc32(0, try Storage.get(:local, key)) }

fn note_damage(save: Save, damage: u32?) {
  if @notices_slot.value.known_damage(save) != damage {
    @notices_slot.change(it => it.note(save, damage))
  }
}

pub fn dismiss(take saves: List<Save>) { @notices_slot.change(it => it.dismiss(saves)) }
