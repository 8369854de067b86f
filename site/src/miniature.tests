import test_tabs { BrowserTab, TestColor, css, wait }
import ./helpers { open_page, press, settled_snow, stock }

with test_tabs

// The color on the first globe of the shelf, at a place in cells from the picture's top left.
fn color(tab: BrowserTab, x: F64, y: F64) -> TestColor {
  canvas = css(".shelf li:first-child canvas")
  scale = tab.bounding_box(canvas).width / 580.0
  tab.color_at(canvas, x * scale, y * scale)
}

fn is_upright(tab: BrowserTab) -> Bool { color(tab, 140.0, 570.0).a == 255 }

// Upside down, the glass touches the lower edge, and the base's corners are near the top.
fn has_snow_in_crown(tab: BrowserTab) -> Bool {
  crown = color(tab, 290.0, 562.0)
  color(tab, 140.0, 60.0).a == 255 and not is_upright(tab) and crown.r > 180 and crown.g > 180
}

test "a miniature has the kept snow and tilt, and follows a change in any tab" {
  set_time_limit(180s)
  first = open_page(address: "/?name=Prague")
  stock(first, [("Prague", settled_snow("Prague", degrees: 180.0))])
  second = open_page(address: "/?name=Oslo")
  expect has_snow_in_crown(first) and has_snow_in_crown(second)

  first.click("Set upright")
  wait(2s)
  expect has_snow_in_crown(first)
  press(first, "Keep this snow")
  expect is_upright(first) and is_upright(second)
}

test "a globe with no snow, or with damaged snow, stands upright" {
  set_time_limit(120s)
  tab = open_page()
  stock(tab, [("Prague", each(none, some(settled_snow("Oslo", degrees: 90.0))))])
  expect is_upright(tab)
}
