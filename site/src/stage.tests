import test_tabs { BrowserTab, css, wait }
import ./helpers { base_side, color, from_middle, globe, open_page, point }

with test_tabs

test "the globe can be turned over, and set upright again before it gets there" {
  set_time_limit(120s)
  tab = open_page()
  expect base_side(tab) == "bottom"
  tab.click("Turn over")
  wait(200ms)
  tab.click("Set upright")
  wait(2s)
  expect base_side(tab) == "bottom"
  tab.click("Turn over")
  wait(2s)
  expect base_side(tab) == "top"
}

test "dragging the rim clockwise by a quarter leaves the base on the left" {
  set_time_limit(120s)
  tab = open_page()
  point(tab, 0, -264)
  tab.pointer_down()
  point(tab, 236, -28)
  tab.pointer_up()
  point(tab, 0, 200)
  wait(2s)
  expect base_side(tab) == "left"
}

test "dragging the glass carries the globe until it's let go" {
  set_time_limit(120s)
  tab = open_page()
  point(tab, 0, 0)
  tab.pointer_down()
  point(tab, 200, 0)
  wait(1s)
  expect color(tab, 280, -28).a == 255 and color(tab, -220, -28).a < 255
  tab.pointer_up()
  wait(1s)
  expect color(tab, 280, -28).a < 255 and base_side(tab) == "bottom"
}

test "a second finger doesn't take the globe, and an interrupted touch lets go of it" {
  set_time_limit(120s)
  tab = open_page()
  (x, y) = from_middle(tab, 0, 0)
  tab.finger_down(globe(), x, y)
  tab.finger_move(globe(), x + 200.0, y)
  tab.finger_down(globe(), x, y - 264.0, finger: 2)
  tab.finger_move(globe(), x - 236.0, y, finger: 2)
  tab.finger_up(finger: 2)
  wait(1s)
  expect color(tab, 280, -28).a == 255
  tab.cancel_touch()
  wait(1s)
  expect base_side(tab) == "bottom"
}

test "the page fits a phone, and so does the globe" {
  set_time_limit(120s)
  tab = open_page()
  tab.resize(360, 740, pixel_ratio: 3.0)
  wait(200ms)
  expect not tab.overflows_horizontally(css("html"))
  expect color(tab, 140, -18).a == 255 and color(tab, 175, -18).a < 255
}

test "after a twist, the currents are drawn in the color for clockwise" {
  set_time_limit(120s)
  tab = open_page()
  tab.click("Twist")
  wait(3s)
  tab.click("Show the currents")
  wait(200ms)
  sky = List.filled_by(50, y => color(tab, -80, y - 210))
  expect sky.any(pixel => pixel.a > 150 and pixel.r > pixel.b + 50)
  expect not sky.any(pixel => pixel.a > 150 and pixel.g > pixel.r + 50)
  expect sky.any(pixel => pixel.a < 150)

  tab.click("Show the currents")
  wait(200ms)
  expect List.filled_by(10, y => color(tab, -80, y - 210)).all(pixel => pixel.a == 255)
}

test "falling flakes show against the sky" {
  set_time_limit(120s)
  tab = open_page()
  wait(1s)
  sky = List.filled_by(150, x => color(tab, x - 75, -125))
  expect sky.count(pixel => pixel.g > 140) is 2..=30
}
