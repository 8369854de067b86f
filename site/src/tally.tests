import test_tabs { becomes_true, css, wait }
import ./helpers {
  all_on_the_glass, base_side, color, flakes, globe, open_page, point, shrink, tally, type_name,
}

with test_tabs

test "the snow settles, stays put when only capitals are changed, and is lifted by a shake" {
  set_time_limit(180s)
  tab = open_page()
  shrink(tab)
  expect becomes_true(35s, () => flakes(tab, "Adrift") == 0)
  (buildings, streets) = (flakes(tab, "On the buildings"), flakes(tab, "In the streets"))
  expect streets > buildings > 200
  expect buildings + streets + flakes(tab, "On the glass") == 4000

  // By now the page has stopped painting, but a new size wipes the canvas.
  wait(10s)
  tab.resize(1100, 640)
  wait(200ms)
  expect base_side(tab) == "bottom"

  // There's a drift in the street beside the glass, and open sky above it.
  expect color(tab, -194, 93).g > 200 and color(tab, -194, 30).g < 200

  type_name(tab, "WINTERHAVEN")
  expect flakes(tab, "Adrift") == 0 and flakes(tab, "On the buildings") == buildings
  tab.click("Shake")
  wait(1500ms)
  expect flakes(tab, "Adrift") > 3800
}

test "retyping a curly apostrophe as a straight one leaves the snow where it lies" {
  set_time_limit(180s)
  tab = open_page(address: "/?name=Grandma%E2%80%99s House")
  shrink(tab)
  expect tab.title() == "Grandma\u{2019}s House in a Snow Globe"
  expect becomes_true(35s, () => flakes(tab, "Adrift") == 0)
  counts = tally(tab)
  type_name(tab, "Grandma's House")
  wait(400ms)
  expect tab.title() == "Grandma's House in a Snow Globe"
  expect tally(tab) == counts
}

test "turning the globe over gathers every flake, and righting it lets them all go" {
  set_time_limit(180s)
  tab = open_page()
  shrink(tab)
  tab.click("Turn over")
  expect becomes_true(40s, () => tally(tab) == all_on_the_glass)
  expect tab.attribute(css(".bar .at-glass"), "style") == "width: 100%;"
  tab.click("Set upright")
  wait(1500ms)
  expect tally(tab) == ["4,000", "0", "0", "0"]
}

test "a tap on the glass, a drag to and fro, and the S key each stir up the snow" {
  set_time_limit(180s)
  tab = open_page()
  shrink(tab)
  wait(2s)
  expect flakes(tab, "Adrift") < 2800
  match each("tap", "drag", "key") {
    "tap" => tab.click(globe())
    "key" => tab.press("s")
    else => {
      point(tab, 0, 0)
      tab.pointer_down()
      for swing in [40, -40, 40, -40, 40] {
        point(tab, swing, swing)
        wait(200ms)
      }
    }
  }

  wait(1s)
  expect flakes(tab, "Adrift") > 3600
}

test "another name starts a fresh snowfall" {
  set_time_limit(180s)
  tab = open_page()
  shrink(tab)
  expect becomes_true(15s, () => flakes(tab, "Adrift") < 1500)
  type_name(tab, "Prague")
  wait(400ms)
  expect flakes(tab, "Adrift") > 2200
}

test "snow on the walls of a globe that's on its side is counted as on the buildings" {
  set_time_limit(180s)
  tab = open_page(address: "/?name=Atlantis")
  shrink(tab)
  for _ in 0..6 { tab.press_in("Twist", "right") }
  tab.click("Shake")
  wait(2s)
  expect becomes_true(60s, () => flakes(tab, "Adrift") == 0)
  labels = tab.texts(css(".tally dt"))
  expect labels == ["Adrift", "On the buildings", "In the streets", "On the glass"]
  expect flakes(tab, "On the buildings") >= 200
  expect labels.sum(label => flakes(tab, label)) == 4000
}

test "each label has one line, and room beside it for a count in the thousands" {
  set_time_limit(120s)
  tab = open_page()
  tab.resize(each(390, 1100), 640)
  wait(200ms)
  expect flakes(tab, "Adrift") >= 1000
  count = tab.bounding_boxes(css(".tally dd"))[0]
  rows = tab.bounding_boxes(css(".tally dl div"))
  for at, label in tab.bounding_boxes(css(".tally dt")) {
    expect label.height == count.height

    // A row's parts are 7.2 pixels apart.
    expect label.x + label.width + 7.2 + count.width <= rows[at].x + rows[at].width
  }

  expect not tab.overflows_horizontally(css("html"))
}
