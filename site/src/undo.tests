import test_tabs { css, wait }
import ./helpers {
  add_file, globes_in, in_cabinet, on_shelf, open_cabinet, open_page, press, reload, save_cabinet,
  settled_snow, shrink, stock, stored_snow, without_snow,
}

with test_tabs

test "two removals can be undone in either order" {
  set_time_limit(120s)
  tab = open_cabinet(without_snow(["Oslo", "Lima", "Riga"]))
  press(tab, "Remove Lima")
  press(tab, "Remove Oslo")
  press(tab, css(".toast:{each("first", "last")}-child button", text: "Undo"))
  press(tab, "Undo")
  expect in_cabinet(tab) == ["Oslo", "Lima", "Riga"]
}

test "Undo brings a globe back with its spelling, snow and place, even after a full browser" {
  set_time_limit(120s)
  snow = settled_snow("Oslo")
  tab = open_page(address: "/?name=OSLO")
  stock(tab, [("Lima", none), ("Oslo", snow), ("Kyoto", none)])
  press(tab, "Remove this globe")
  expect tab.is_visible("Removed Oslo.")
  expect on_shelf(tab) == ["Lima", "Kyoto"] and stored_snow(tab, "Oslo") == snow

  tab.set_storage_full(true)
  press(tab, "Undo")
  expect tab.is_visible("Couldn't bring Oslo back, since this browser has no room.")
  expect on_shelf(tab) == ["Lima", "Kyoto"]
  tab.set_storage_full(false)
  press(tab, "Undo")
  reload(tab)
  expect on_shelf(tab) == ["Lima", "Oslo", "Kyoto"] and stored_snow(tab, "Oslo") == snow
}

test "a removed globe's snow goes when Undo does, even in a full browser" {
  set_time_limit(120s)
  tab = open_page(address: "/?name=Oslo")
  stock(tab, [("Lima", "Lima's snow"), ("Oslo", settled_snow("Oslo"))])
  press(tab, "Remove this globe")
  tab.set_storage_full(each(false, true))
  press(tab, "Dismiss")
  expect stored_snow(tab, "Oslo") is none and stored_snow(tab, "Lima") == "Lima's snow"
}

test "a globe that's been kept again keeps its snow when an old Undo goes" {
  set_time_limit(120s)
  tab = open_page(address: "/?name=Oslo")
  stock(tab, [("Oslo", none)])
  press(tab, "Remove this globe")
  wait(1s)
  press(tab, "Keep this globe")
  press(tab, "Dismiss")
  expect stored_snow(tab, "Oslo") is not none
}

test "Undo doesn't change a globe that's been kept again since" {
  set_time_limit(120s)
  tab = open_page(address: "/?name=Oslo")
  stock(tab, [("Lima", none), ("Oslo", settled_snow("Oslo"))])
  press(tab, "Remove this globe")
  press(tab, "Shake")
  wait(1s)
  press(tab, "Keep this globe")
  newer = stored_snow(tab, "Oslo")
  press(tab, "Undo")
  expect tab.is_visible("Oslo has been kept again since, so it stays as it is.")
  expect on_shelf(tab) == ["Oslo", "Lima"] and stored_snow(tab, "Oslo") == newer
}

test "Undo brings back a globe whose snow isn't even text, and it's still damaged" {
  set_time_limit(120s)
  oslo = settled_snow("Oslo")
  tab = open_cabinet([("Lima", none), ("Oslo", oslo)])
  tab.store_file("snow/lima", [0xff, 0xfe])
  press(tab, "Remove Lima")
  press(tab, "Undo")
  expect in_cabinet(tab) == ["Lima", "Oslo"]
  expect tab.texts(css(".cabinet li:first-child .damaged")) == ["Snow damaged"]
  expect tab.stored_file("snow/lima")?.body == [0xff, 0xfe]
  expect globes_in(save_cabinet(tab)) == [("Lima", `"damaged"`), ("Oslo", oslo)]
}

test "a file's globe that takes a removed one's name doesn't get its snow" {
  set_time_limit(120s)
  lima = settled_snow("Lima")
  tab = open_cabinet([("Oslo", settled_snow("Oslo")), ("Lima", lima)])
  press(tab, "Remove Oslo")
  add_file(tab, `{"snow_globe_cabinet":1,"globes":[{"name":"OSLO"}]}`)
  expect tab.is_visible("Added 1 globe and skipped 0.")
  press(tab, "Undo")
  expect tab.is_visible("Oslo has been kept again since, so it stays as it is.")
  expect globes_in(save_cabinet(tab)) == [("Lima", lima), ("OSLO", none)]
}

test "an Undo that's left alone goes after 15 seconds, and takes that globe's snow" {
  set_time_limit(120s)
  (oslo, lima) = (settled_snow("Oslo"), settled_snow("Lima"))
  tab = open_cabinet([("Oslo", oslo), ("Lima", lima)])
  shrink(tab)
  tab.press_in("Remove Oslo", "enter")
  wait(13s)
  expect tab.is_visible("Undo") and stored_snow(tab, "Oslo") == oslo
  wait(4s)
  expect not tab.is_visible("Undo") and stored_snow(tab, "Oslo") is none
  expect stored_snow(tab, "Lima") == lima
}
