import test_tabs { BrowserTab, css, role }
import ./helpers { on_phone, tap_in_turn }

with test_tabs

// Each of the toolbar's buttons and the zoom buttons is within the sky, and clear of the rest.
fn check_buttons(tab: BrowserTab) {
  sky = tab.bounding_box(css(".sky"))
  buttons = tab.bounding_boxes(css(":is(.toolbar, .zoomable-buttons) > button"))
  expect buttons.size == 9 and not tab.overflows_horizontally(css("html"))
  for at, button in buttons {
    expect sky.x <= button.x <= sky.x + sky.width - button.width
    expect sky.y <= button.y <= sky.y + sky.height - button.height
    expect buttons[..at].filter(other => other.overlaps(button)) == []
  }
}

test "on a narrow phone, the toolbar leaves the zoom buttons clear" {
  set_time_limit(120s)
  (width, height) = each((320, 640), (360, 780), (375, 667))
  tab = on_phone(width, height, "/")
  check_buttons(tab)
  tap_in_turn(tab, ["Pause", "Zoom in"])
  expect tab.bounding_box(css(".monastery")).width == 2.0 * F64(width)
  expect not tab.is_visible(role(:dialog))
}
