import test_tabs { BrowserTab, css, wait }
import ./cabinet_file { Entry, as_snow }
import ./helpers {
  add_file, close_cabinet, first_snow, on_shelf, open_page, press, reload, rename, settled_snow,
  shrink, stock, stored_snow, type_name,
}

with test_tabs

// A refusal's toast would cover the next button.
fn dismiss_refusal(tab: BrowserTab) {
  expect tab.has_text(css(".toast[data-kind=error]"), "has no room")
  press(tab, css(".toast[data-kind=error] [aria-label=Dismiss]"))
}

// Every change that writes snow, under a name of its own and under Oslo's.
fn be_refused_everything(tab: BrowserTab) {
  for (name, button) in [
    ("Bern", "Keep this globe"), ("Oslo", "Keep this globe"), ("Lima", "Keep this snow"),
  ] {
    type_name(tab, name)
    press(tab, button)
    dismiss_refusal(tab)
  }

  press(tab, "Open the cabinet")
  for (name, new_name) in [("Lima", "Bern"), ("Lima", "LIMA"), ("Lima", "Oslo"), ("Riga", "Oslo")] {
    rename(tab, name, new_name)
    expect tab.has_text(css("#complaint"), "has no room")
    tab.press("escape")
  }

  for snow in [none, some(as_snow(first_snow("Oslo")))] {
    bern = Entry { name: "Bern", snow: as_snow(first_snow("Bern")) }
    add_file(tab, cabinet_file.write([Entry { name: "Oslo", snow }, bern]))
    dismiss_refusal(tab)
  }

  close_cabinet(tab)
}

test "no refused change in any tab touches the snow of a globe that's kept or on offer" {
  set_time_limit(600s)
  (lima, oslo) = (settled_snow("Lima"), settled_snow("Oslo"))
  tab = open_page(address: "/?name=Oslo")
  stock(tab, [("Lima", lima), ("Oslo", oslo), ("Riga", none)])
  changer = if each(true, false) { tab } else { open_page(address: "/?name=Lima") }
  for either in [tab, changer] { either.resize(800, 400) }
  press(tab, "Remove this globe")
  changer.set_storage_full(true)
  be_refused_everything(changer)
  expect on_shelf(tab) == ["Lima", "Riga"]
  expect ["Lima", "Oslo", "Riga", "Bern"].map(name => stored_snow(tab, name))
    == [lima, oslo, none, none]

  changer.set_storage_full(false)
  press(tab, "Undo")
  expect on_shelf(tab) == ["Lima", "Oslo", "Riga"] and stored_snow(tab, "Oslo") == oslo
}

test "a name's snow stays until the last of its Undos has gone, in any tab" {
  set_time_limit(180s)
  first = open_page(address: "/?name=Oslo")
  shrink(first)
  stock(first, [("Oslo", settled_snow("Oslo"))])
  second = open_page(address: "/?name=Oslo")
  shrink(second)
  press(first, "Remove this globe")
  press(second, "Keep this globe")
  wait(1s)
  press(second, "Remove this globe")
  snow = stored_snow(second, "Oslo")
  press(first, "Dismiss")
  expect snow is not none and stored_snow(second, "Oslo") == snow
  press(second, "Dismiss")
  expect stored_snow(second, "Oslo") is none
}

test "a removed globe's room can be had once the tab that offered Undo has gone" {
  set_time_limit(120s)
  first = open_page(address: "/?name=Oslo")
  stock(first, [("Lima", "Lima's snow"), ("Oslo", settled_snow("Oslo"))])
  second = open_page(address: "/?name=Bern")
  press(first, "Remove this globe")
  first.close()
  second.set_storage_full(true)
  press(second, "Keep this globe")
  expect stored_snow(second, "Oslo") is none and stored_snow(second, "Lima") == "Lima's snow"
}

test "a later visit sweeps away the snow that was left behind, and no other" {
  set_time_limit(180s)
  bern = settled_snow("Bern")
  first = open_page(address: "/?name=Bern")
  stock(first, [("Bern", bern), ("Lima", "Lima's snow"), ("Oslo", "Oslo's snow")])
  press(first, "Open the cabinet")
  press(first, "Remove Lima")
  reload(first)
  press(first, "Open the cabinet")
  press(first, "Remove Oslo")
  second = open_page(address: "/?name=Bern")
  wait(11s)
  expect ["Bern", "Lima", "Oslo"].map(name => stored_snow(second, name))
    == [bern, none, "Oslo's snow"]
}

test "a damaged shelf doesn't get its snow swept away" {
  set_time_limit(120s)
  tab = open_page()
  shrink(tab)
  tab.store_file("snow/lima", "Lima's snow".bytes)
  tab.store(:local, "shelf", "[oops")
  reload(tab)
  wait(11s)
  expect stored_snow(tab, "Lima") == "Lima's snow"
}
