import test_tabs { becomes_true, css, wait }
import ./helpers {
  all_on_the_glass, base_side, choose, flakes, has_fresh_snowfall, kept_globe, let_snow_settle,
  on_shelf, open_page, press, reload, settled_snow, shrink, stock, stored_snow, tally, tally_of,
  type_name,
}
import ./sessions { settled_globe }

with test_tabs

test "Prague comes back upside down and at rest, however it's called for" {
  set_time_limit(300s)
  tab = open_page(address: "/?name=Prague")
  tab.click("Turn over")
  let_snow_settle(tab)
  expect tally(tab) == all_on_the_glass
  press(tab, "Keep this globe")

  for way in ["shelf", "field", "link"] {
    type_name(tab, "Oslo")
    tab.click("Set upright")
    wait(500ms)
    match way {
      "shelf" => tab.click(css(".shelf a"))
      "field" => type_name(tab, "PRAGUE")
      else => tab.visit("/?name=Prague")
    }

    wait(200ms)
    expect base_side(tab) == "top" and tab.is_visible("Set upright")
    always(() => tally(tab) == all_on_the_glass, () => wait(10s))
  }

  shrink(tab)
  tab.click("Set upright")
  expect becomes_true(1500ms, () => flakes(tab, "Adrift") == 4000)

  friend = open_page(address: tab.address(), browser: "friend")
  expect base_side(friend) == "bottom" and has_fresh_snowfall(friend)
}

test "a kept name never shows a fresh snowfall first" {
  set_time_limit(120s)
  tab = open_page(address: "/?name=Prague")
  stock(tab, [("Prague", settled_snow("Prague", degrees: 180.0))])
  tab.reload()
  always(() => flakes(tab, "Adrift") == 0, () => wait(1s))
  expect tally(tab) == all_on_the_glass
}

test "kept snow remembers the tilt that it settled at" {
  set_time_limit(180s)
  tab = open_page(address: "/?name=Oslo")
  let_snow_settle(tab)
  tab.press("right")
  let_snow_settle(tab)
  press(tab, "Keep this globe")
  counts = tally(tab)
  expect kept_globe(tab, "Oslo").tilt.to_degrees().is_near(15.0, 0.1)

  shrink(tab)
  reload(tab)
  expect tally(tab) == counts
  press(tab, "Keep this snow")
  expect kept_globe(tab, "Oslo").tilt.to_degrees().is_near(15.0, 0.1)
  tab.press("right")
  expect becomes_true(1s, () => flakes(tab, "Adrift") > 200)
}

test "playing changes nothing that's kept, and Keep this snow changes only the snow" {
  set_time_limit(300s)
  tab = open_page()
  expect tab.is_disabled("Keep this snow")
  let_snow_settle(tab)
  shrink(tab)
  press(tab, "Keep this globe")
  (counts, snow) = (tally(tab), stored_snow(tab, "Winterhaven"))
  type_name(tab, "Lima")
  press(tab, "Keep this globe")

  choose(tab, "Winterhaven")
  tab.click("Shake")
  let_snow_settle(tab)
  shrink(tab)
  expect tally(tab) != counts and stored_snow(tab, "Winterhaven") == snow
  choose(tab, "Winterhaven")
  expect tally(tab) == counts

  // Keeping it again shows that every flake is back.
  press(tab, "Keep this snow")
  expect tab.is_visible("Kept this snow in Winterhaven.")
  expect stored_snow(tab, "Winterhaven") == snow

  tab.click("Shake")
  wait(1s)
  type_name(tab, "WINTERHAVEN")
  expect flakes(tab, "Adrift") > 1000
  press(tab, "Keep this snow")
  stirred = kept_globe(tab, "Winterhaven")
  expect stirred.snow.flakes.count(flake => not flake.is_settled()) > 1000
  reload(tab)
  expect flakes(tab, "Adrift") > 1000
  expect becomes_true(60s, () => flakes(tab, "Adrift") == 0)
  expect on_shelf(tab) == ["Lima", "Winterhaven"]
}

test "choosing a globe in mid-shake puts its snow back, and stops the shake" {
  set_time_limit(120s)
  oslo = settled_globe("Oslo")
  tab = open_page(address: "/?name=Oslo")
  shrink(tab)
  stock(tab, [("Oslo", keepsake.write(oslo))])
  tab.click("Twist")
  press(tab, "Shake")
  choose(tab, "Oslo")
  always(() => tally(tab) == tally_of(oslo), () => wait(3s))
}

test "an old shelf's globe gets a fresh snowfall until its snow is kept" {
  set_time_limit(120s)
  tab = open_page(address: "/?name=Oslo")
  shrink(tab)
  stock(tab, [("Lima", none), ("Oslo", none)])
  expect has_fresh_snowfall(tab) and tab.count(css(".toast")) == 0
  press(tab, "Shake")
  wait(1s)
  press(tab, "Keep this snow")
  reload(tab)
  expect flakes(tab, "Adrift") > 3600 and on_shelf(tab) == ["Lima", "Oslo"]
}

test "damaged snow in the browser gives a fresh snowfall, and harms no other globe" {
  set_time_limit(120s)
  oslo = settled_globe("Oslo")
  tab = open_page(address: "/?name=Lima")
  shrink(tab)
  stock(tab, [("Lima", none), ("Oslo", keepsake.write(oslo))])
  damage: List<u8> = each(keepsake.write(oslo).into_bytes(), concat(["[oops"]), [0xff, 0xfe])
  tab.store_file("snow/lima", damage)
  reload(tab)
  expect tab.is_visible("The snow that was kept in Lima is damaged, so it gets a fresh snowfall.")
  expect has_fresh_snowfall(tab) and on_shelf(tab) == ["Lima", "Oslo"]
  type_name(tab, "Oslo")
  expect tally(tab) == tally_of(oslo)
}

test "snow falls if its tilt was edited to one that it can't hold" {
  set_time_limit(120s)
  tab = open_page(address: "/?name=Oslo")
  shrink(tab)
  stock(tab, [("Oslo", settled_snow("Oslo").replace(`"tilt":0,`, `"tilt":3,`))])
  expect becomes_true(2s, () => flakes(tab, "Adrift") > 3000)
}

test "a full browser says so, and loses nothing" {
  set_time_limit(120s)
  oslo = settled_globe("Oslo")
  tab = open_page(address: "/?name=Oslo")
  stock(tab, [("Oslo", keepsake.write(oslo))])
  tab.set_storage_full(true)
  press(tab, "Shake")
  press(tab, "Keep this snow")
  type_name(tab, "Lima")
  press(tab, "Keep this globe")
  for deed in ["keep this snow", "keep Lima"] {
    expect tab.is_visible("Couldn't {deed}, since this browser has no room. Nothing has changed.")
  }

  expect on_shelf(tab) == ["Oslo"]
  tab.set_storage_full(false)
  tab.visit("/?name=Oslo")
  wait(300ms)
  expect on_shelf(tab) == ["Oslo"] and tally(tab) == tally_of(oslo)
}

test "two tabs share one collection, and each has its own snow on show" {
  set_time_limit(180s)
  oslo = settled_globe("Oslo")
  first = open_page(address: "/?name=Oslo")
  shrink(first)
  stock(first, [("Oslo", keepsake.write(oslo))])
  second = open_page(address: "/?name=Oslo")
  shrink(second)
  always(
    () => tally(second) == tally_of(oslo),
    () => {
      first.click("Shake")
      wait(1500ms)
      press(first, "Keep this snow")
      wait(1s)
    },
  )

  choose(second, "Oslo")
  expect flakes(second, "Adrift") > 3600
  type_name(first, "Lima")
  press(first, "Keep this globe")
  type_name(second, "Kyoto")
  press(second, "Keep this globe")
  expect on_shelf(first) == ["Kyoto", "Lima", "Oslo"] and on_shelf(second) == on_shelf(first)
}

test "three tabs that keep at the same moment lose no globe, and repeat none" {
  set_time_limit(180s)
  tabs = ["Lima", "Oslo", "OSLO"].map(name => open_page(address: "/?name={name}"))
  for tab in tabs { shrink(tab) }
  for tab in tabs { tab.click("Keep this globe") }

  // The other two are both waiting for the first one's turn to end.
  expect on_shelf(tabs[0]) == ["Lima"]
  wait(1s)
  for tab in tabs { expect on_shelf(tab) == ["Oslo", "Lima"] }
  expect kept_globe(tabs[0], "Oslo").tilt == 0.0 and kept_globe(tabs[0], "Lima").tilt == 0.0
}
