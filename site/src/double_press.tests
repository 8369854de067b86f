// Whatever a double click's first half puts under the pointer, its second half changes nothing.
import test_tabs { BrowserTab, css, wait }
import ./helpers {
  all_on_the_glass, base_side, first_snow, let_snow_settle, on_shelf, open_page, press, reload,
  settled_snow, shrink, stock, stored_snow, tally, type_name,
}

with test_tabs

test "a double click on any button that changes the collection does what one click does" {
  set_time_limit(300s)
  (on_show, first, target, shelf, offers) = each(
    ("Bern", "", "Keep this globe", "Bern Lima Oslo Riga", 0),
    ("Oslo", "", "Remove this globe", "Lima Riga", 1),
    ("Bern", "Open the cabinet", "Remove Oslo", "Lima Riga", 1),
    ("Bern", "Open the cabinet", "Move Lima later", "Oslo Lima Riga", 0),
    ("Bern", "Open the cabinet", "Move Riga earlier", "Lima Riga Oslo", 0),
    ("Bern", "Open the cabinet,Remove Lima,Remove Riga", "Undo", "Oslo Riga", 1),
    ("Bern", "Open the cabinet,Remove Lima,Remove Riga", "Dismiss", "Oslo", 1),
  )
  names: List<Text> = ["Lima", "Oslo", "Riga"]
  tab = open_page(address: "/?name={on_show}")
  stock(tab, names.map(name => (name, some(first_snow(name)))))
  for step in first.split(',') {
    if not step.is_empty() { press(tab, step) }
  }

  wait(1s)
  tab.double_click(match target {
    "Undo" => css(".toast:first-child button", text: "Undo")
    "Dismiss" => css(".toast:first-child [aria-label=Dismiss]")
    else => target
  })

  wait(500ms)
  expect on_shelf(tab).join(" ") == shelf and tab.count(css(".toast")) == offers
  for name in names {
    if shelf.contains(name) { expect stored_snow(tab, name) == first_snow(name) }
  }
}

type Way = mouse | finger | key

// Stet drops a second click that lands on another control, but Keep this globe stays where it is
// and changes its job. This presses it once, and then again after each gap.
fn press_keep_or_remove(tab: BrowserTab, way: Way, gaps: [Duration]) {
  button = css(".shelf .heading button")
  for gap in [0ms].list() + gaps {
    wait(gap)
    match way {
      :mouse => tab.click(button)
      :finger => tab.tap(button)
      :key => tab.press_in(button, "enter")
    }
  }
}

test "quick presses of any kind on Keep or Remove this globe act once, and a later one counts" {
  set_time_limit(300s)
  (way, gaps) = each(
    (Way.mouse, [30ms, 30ms]),
    (Way.mouse, [500ms, 100ms]),
    (Way.finger, [300ms, 300ms]),
    (Way.key, [200ms, 200ms]),
  )
  tab = open_page(address: "/?name=Oslo")
  shrink(tab)
  for is_kept in [true, false] {
    press_keep_or_remove(tab, way, gaps)
    wait(1s - gaps[0] - gaps[1])
    expect on_shelf(tab).has("Oslo") == is_kept and tab.is_visible("Undo") == not is_kept
  }
}

test "a double click or tap on Remove this globe removes it once, and Undo has its snow" {
  set_time_limit(240s)
  pargue = settled_snow("Pargue", degrees: 180.0)
  tab = open_page(address: "/?name=Pargue")
  stock(tab, [("Lima", none), ("Pargue", pargue)])
  tab.click("Set upright")
  let_snow_settle(tab)
  press_keep_or_remove(tab, each(Way.mouse, Way.finger), [200ms])
  wait(500ms)
  expect on_shelf(tab) == ["Lima"] and tab.count("Undo") == 1

  press(tab, "Undo")
  reload(tab)
  expect on_shelf(tab) == ["Lima", "Pargue"] and stored_snow(tab, "Pargue") == pargue
  expect base_side(tab) == "top" and tally(tab) == all_on_the_glass
}

test "a double click or tap on Keep this globe keeps it, and a press a second later counts" {
  set_time_limit(240s)
  tab = open_page()
  stock(tab, [("Lima", none)])
  type_name(tab, "Bern")
  let_snow_settle(tab)
  press_keep_or_remove(tab, each(Way.mouse, Way.finger), [200ms])
  wait(800ms)
  expect on_shelf(tab) == ["Bern", "Lima"] and tab.count(css(".toast")) == 0
  press(tab, "Remove this globe")
  expect on_shelf(tab) == ["Lima"] and tab.is_visible("Removed Bern.")
}
