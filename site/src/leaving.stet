// What she's told before she leaves a round that's under way.
import ./history
import ./session

pub live is_mid_round = session.game.stage != :finished and not session.game.flags.is_empty()

// How she could get back to the round that she's playing, if she left it now.
pub fn way_back() -> Str {
  if history.offered([session.challenge]).is_empty() {
    "Only the round's link leads back to it."
  } else {
    "You can go on with it from the logbook."
  }
}
