import test_tabs { css }
import ./opening { open_game }

with test_tabs

test "the help opens and closes, and leaves the game as it was" {
  tab = open_game()
  tab.click("How to play")
  expect tab.is_visible("A flag within 100 m scores 100 points, and each further 25 m costs one.")
  expect tab.texts(css("dialog li strong"))[4..] == ["Look back.", "Drill.", "Remove."]
  tab.press("escape")
  expect tab.count(css("dialog")) == 0 and tab.is_visible("Watch the clouds")
}
