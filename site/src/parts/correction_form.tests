// Correcting a claim that has been paid, through the page.
import test_tabs { css }
import ../office { enter, enter_correction, open_with, pay, saved_register }
import ../rules/helpers { workshop }

with test_tabs

test "a correction offers only the other workers, and refuses Bengali digits that the desk takes" {
  tab = open_with(workshop(), "/")
  enter(tab, "101", ["1-01"], day: 20, pieces: "১২")
  expect pay(tab) == ["Amena | – | 24.00 | –"]
  enter_correction(tab, "1-01", "৬")
  expect tab.is_visible("Enter a whole number of pieces.")
  expect tab.texts(css("dialog option")) == ["Leave them unclaimed", "102 Bilkis"]
  expect saved_register(tab).entries().map(it => it.allowed) == [12]
}
