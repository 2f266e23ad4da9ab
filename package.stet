stet 56 sha384:658c0ceddce032c2ec93ad0d6c2df790ca35b82e3f3ce2910de0543e517042ed50e513aa28f6096ac7d51be6bb79e9c1

// The sites that the page may load from or send to. It checks each address against this as it runs (stet doc NEEDS, Pages).
limits site
  may connect to self

  // A view could otherwise see the winds in a game of its own, or by playing ahead in a copy.
  only site/src/session may use site/src/game.Game.play, site/src/game.Game.catch_up
  only site/src/session may use site/src/progress.Progress.game_for
  only site/src/progress may use site/src/game.Game.resume
  only site/src/session, site/src/progress may use site/src/game.Game.recall
  only site/src/habits may use site/src/progress.Progress.flown_for

  // Each save is written for just one part of the page.
  only site/src/session may use site/src/saves.add_flags, site/src/saves.note_plan
  only site/src/history may use site/src/saves.log
  only site/src/logbook_dialog may use site/src/saves.remove
  only site/src/damage may use site/src/saves.dismiss

ui site/
