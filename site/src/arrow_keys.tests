import test_tabs { css }
import ./helpers { open_lesson }

with test_tabs

test "the arrow keys move the piece that has the focus" {
  tab = open_lesson("A Branch")
  tab.press_in("Garden", "shift+down")
  tab.press_in("Garden", "up")
  expect tab.texts(css("output")) == ["6.1 m"]
  tab.press_in("Garden", "right")
  tab.press_in("Beam", "left")
  expect tab.texts(css("output")) == ["2.0 m", "8.1 m", "56%"]
}
