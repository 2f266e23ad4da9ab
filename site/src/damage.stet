// Tells her of a save that couldn't be read when the page opened.
import ./focus
import ./notices { Save }
import ./saves
import ./session

table loss(save: Save) -> Str {
  :flags   => "Your saved flags couldn't be read, so your habits and unfinished rounds start afresh."
  :logbook => "Your logbook couldn't be read, so its table and your habits start afresh."
  :removed => "Your list of removed rounds couldn't be read, so any removed rounds are back."
}

fn dismiss() {
  saves.dismiss(saves.damaged)

  // The button goes with the notice, so the focus moves to what she'd use next.
  focus.move_for(session.game.stage)
}

// This is part of the page, since a toast that stayed would cover the map on a phone.
pub view DamageNotice() {
  if saves.damaged.is_empty() { return }
  <div class="alert warning damage" role="alert">
    <div>
      for save in saves.damaged { <p>{loss(save)}</p> }
    </div>
    <button class="small" on.click={dismiss()}>"Dismiss"</button>
  </div>
}
