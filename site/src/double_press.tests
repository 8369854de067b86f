// Whatever a double click's first half puts under the pointer, its second half changes nothing.
import test_tabs { css, wait }
import ./helpers { first_snow, on_shelf, open_page, press, shrink, stock, stored_snow }

with test_tabs

test "a double click on any button that changes the collection does what one click does" {
  set_time_limit(300s)
  (on_show, first, target, shelf, offers) = each(
    ("Bern", "", "Keep this globe", "Bern Lima Oslo Riga", 0),
    ("Oslo", "", "Remove this globe", "Lima Riga", 1),
    ("Bern", "Open the cabinet", "Remove Oslo", "Lima Riga", 1),
    ("Bern", "Open the cabinet", "Move Lima later", "Oslo Lima Riga", 0),
    ("Bern", "Open the cabinet", "Move Riga earlier", "Lima Riga Oslo", 0),
    ("Bern", "Open the cabinet,Remove Lima,Remove Riga", "Undo", "Oslo Riga", 1),
    ("Bern", "Open the cabinet,Remove Lima,Remove Riga", "Dismiss", "Oslo", 1),
  )
  names: List<Text> = ["Lima", "Oslo", "Riga"]
  tab = open_page(address: "/?name={on_show}")
  stock(tab, names.map(name => (name, some(first_snow(name)))))
  for step in first.split(',') {
    if not step.is_empty() { press(tab, step) }
  }

  wait(1s)
  tab.double_click(match target {
    "Undo" => css(".toast:first-child button", text: "Undo")
    "Dismiss" => css(".toast:first-child [aria-label=Dismiss]")
    else => target
  })

  wait(500ms)
  expect on_shelf(tab).join(" ") == shelf and tab.count(css(".toast")) == offers
  for name in names {
    if shelf.contains(name) { expect stored_snow(tab, name) == first_snow(name) }
  }
}

// Stet drops a second click that lands on another control, but this one stays and changes its job.
test "quick presses of any kind on Keep or Remove this globe act once, and a later one counts" {
  set_time_limit(300s)
  (way, gaps) = each(
    ("mouse", [30ms, 30ms]),
    ("mouse", [500ms, 100ms]),
    ("finger", [300ms, 300ms]),
    ("key", [200ms, 200ms]),
  )
  button = css(".shelf .heading button")
  tab = open_page(address: "/?name=Oslo")
  shrink(tab)
  for is_kept in [true, false] {
    for gap in [0ms, gaps[0], gaps[1]] {
      wait(gap)
      match way {
        "mouse" => tab.click(button)
        "finger" => tab.tap(button)
        else => tab.press_in(button, "enter")
      }
    }

    wait(1s - gaps[0] - gaps[1])
    expect on_shelf(tab).has("Oslo") == is_kept and tab.is_visible("Undo") == not is_kept
  }
}
