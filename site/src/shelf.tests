import test_tabs { css, role, wait }
import ./helpers { name_field, on_shelf, open_page, press, type_name }

with test_tabs

test "kept globes outlast a reload, and can be taken down and removed" {
  set_time_limit(120s)
  tab = open_page()
  expect tab.is_visible("The globes that you keep will stand here.")
  press(tab, "Keep this globe")
  type_name(tab, "Tom & Jo #1")
  press(tab, "Keep this globe")
  type_name(tab, "Prague")
  press(tab, "Keep this globe")
  tab.reload()
  wait(200ms)
  expect on_shelf(tab) == ["Prague", "Tom & Jo #1", "Winterhaven"]

  // Prague's base is red.
  base = tab.color_at(css(".shelf li:first-child canvas"), 34.0, 68.5)
  expect base.a == 255 and base.r > 2 * base.g

  tab.click(role(:link, "Tom & Jo #1"))
  wait(400ms)
  expect tab.value(name_field) == "Tom & Jo #1"
  expect tab.texts(css(".shelf [aria-current]")) == ["Tom & Jo #1"]
  press(tab, "Remove this globe")
  expect on_shelf(tab) == ["Prague", "Winterhaven"]
  tab.back()
  wait(400ms)
  expect tab.title() == "Prague in a Snow Globe"
}

test "two tabs share one shelf, even if what was saved is damaged" {
  set_time_limit(120s)
  first = open_page(address: "/?name=Oslo")
  first.store(:local, "shelf", "[oops")
  second = open_page(address: "/?name=Lima")
  press(first, "Keep this globe")
  press(second, "Keep this globe")
  expect on_shelf(first) == ["Lima", "Oslo"] and on_shelf(second) == ["Lima", "Oslo"]
}

test "an old shelf shows a name once, as its newest spelling, and removing it removes them all" {
  set_time_limit(120s)
  tab = open_page()
  tab.store(:local, "shelf", `{"names":["Grandma’s House","Oslo","Grandma's House","Lima"]}`)
  tab.reload()
  expect on_shelf(tab) == ["Grandma\u{2019}s House", "Oslo", "Lima"]
  tab.click(role(:link, "Grandma\u{2019}s House"))
  wait(400ms)
  press(tab, "Remove this globe")
  tab.reload()
  expect on_shelf(tab) == ["Oslo", "Lima"]
}

test "an old shelf's invisible name is Nowhere, and isn't shown beside it" {
  set_time_limit(120s)
  tab = open_page(address: "/?name=Nowhere")
  tab.store(:local, "shelf", `{"names":["\u200b","Oslo","nowhere"]}`)
  tab.reload()
  expect on_shelf(tab) == ["Nowhere", "Oslo"]
  press(tab, "Remove this globe")
  expect on_shelf(tab) == ["Oslo"]
}
