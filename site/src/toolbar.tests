import test_tabs { BrowserTab, css, open_tab, role }
import ./helpers { on_phone, tap_in_turn }

with test_tabs

// Each of the toolbar's buttons and the zoom buttons is within the sky, and clear of the rest.
fn check_buttons(tab: BrowserTab) {
  sky = tab.bounding_box(css(".sky"))
  buttons = tab.bounding_boxes(css(":is(.toolbar, .zoomable-buttons) > button"))
  expect buttons.size == 9 and not tab.overflows_horizontally(css("html"))
  for at, button in buttons {
    expect sky.x <= button.x <= sky.x + sky.width - button.width
    expect sky.y <= button.y <= sky.y + sky.height - button.height
    expect buttons[..at].filter(other => other.overlaps(button)) == []
  }
}

test "on a narrow phone, the toolbar leaves the zoom buttons clear" {
  set_time_limit(120s)
  (width, height) = each((320, 640), (360, 780), (375, 667))
  tab = on_phone(width, height, "/")
  check_buttons(tab)
  tap_in_turn(tab, ["Pause", "Zoom in"])
  expect tab.bounding_box(css(".monastery")).width == 2.0 * F64(width)
  expect not tab.is_visible(role(:dialog))
}

// The widths are on both sides of each change of layout.
test "from 320 px up, every button on the sky is whole, big enough to press, and covers no other" {
  set_time_limit(180s)
  tab = if each(true, false) { on_phone(390, 800, "/") } else { open_tab("/") }
  tab.click("Pause")
  height = each(360, 640, 1000)
  for width in [
    320, 335, 350, 360, 375, 384, 390, 600, 601, 860, 861, 1060, 1061, 1180, 1181, 1920,
  ] {
    tab.resize(width, height)
    check_buttons(tab)

    // These tabs draw no scrollbars. A real one would push the tray up into the buttons.
    expect not tab.overflows_horizontally(css(".tray"))
    tray = tab.bounding_box(css(".tray"))
    for button in tab.bounding_boxes(css(":is(.toolbar, .zoomable-buttons) > button")) {
      expect min(button.width, button.height) >= 24.0 and not button.overlaps(tray)
    }
  }
}
