import test_tabs { css, wait }
import ./careers { Career, missed_by, wild_challenge, wild_flags }
import ./ground { Vector }
import ./opening { open_saved }
import ./samples { shaky_flags }
import ./screens { screens }

with test_tabs

test "the latest round comes first in the logbook" {
  _ = open_saved(missed_by(Challenge { level: :ace, seed: 3 }, List.filled(6, Vector {})))
  wait(1m)
  tab = open_saved(missed_by(Challenge { level: :student, seed: 3 }, List.filled(6, Vector {})))
  tab.click("Logbook")
  expect tab.texts(css("tbody td:nth-child(2)")) == ["Student", "Ace"]
}

test "on any screen, a long logbook shows every percent and its buttons with no sideways scrolling" {
  set_time_limit(3m)
  var career = Career {}
  career.finish(wild_challenge, wild_flags)
  for seed in 999_900..=999_999 {
    drill = Challenge { level: :student, seed, drill: :scales }
    if seed == 999_900 {
      career.progress.note(drill, shaky_flags(drill)[..2])
    } else {
      career.finish(drill, shaky_flags(drill))
    }
  }

  tab = open_saved(career.saves())
  tab.click("Logbook")
  wait(1s)
  expect tab.texts(css("tbody tr:first-child td")).has("-1100")
  expect tab.is_visible("Student drill of the scales, sky 999900: 2 of 6 flown")

  // The last two are the narrowest window that has a table rather than cards, and a desktop's.
  for (width, height) in screens[..] + [(769, 700), (1280, 800)] {
    tab.resize(width, height)
    expect not tab.overflows_horizontally(css("html, dialog, tbody td, .unfinished button"))
    expect not tab.overflows_horizontally(css("dialog div:has(> table)"))
    dialog = tab.bounding_box(css("dialog"))
    cells =
      List.filled_by(8, i => tab.bounding_box(css("tbody tr:first-child td:nth-child({i + 1})")))
    for i, cell in cells {
      expect cell.width >= 40.0 and cell.x + cell.width <= dialog.x + dialog.width - 12.0
      expect cells[..i].all(other => not other.overlaps(cell))
    }

    button = tab.bounding_box(css("tbody tr:first-child button"))
    expect button.height >= 24.0 and cells[..7].all(cell => not cell.overlaps(button))
  }
}
