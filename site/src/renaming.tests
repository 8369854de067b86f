import test_tabs { BrowserTab, TestColor, css, role, wait }
import ./city { City }
import ./helpers {
  add_file, all_on_the_glass, base_side, choose, close_cabinet, color, exhibit, first_snow, flakes,
  globe, has_fresh_snowfall, in_cabinet, kept_globe, kept_parts, let_snow_settle, name_field,
  new_name_field, on_shelf, open_cabinet, open_page, press, reload, rename, save_as, save_cabinet,
  settled_snow, shrink, stock, stored_snow, tally, tally_of, type_name, without_snow,
}
import ./keepsake
import ./rehousing { rehoused }
import ./sessions { settled_globe }

with test_tabs

const no_room = "Couldn't rename it, since this browser has no room. Nothing has changed."

fn complaint(tab: BrowserTab) -> Text { tab.texts(css("#complaint")).join("") }

test "a globe is respelled by keyboard alone, and keeps its place, focus, tilt and snow" {
  set_time_limit(180s)
  oslo = settled_globe("oslo", degrees: 15.0)
  tab = open_cabinet([("Lima", none), ("oslo", keepsake.write(oslo)), ("Kyoto", none)])
  tab.focus(exhibit("oslo"))
  tab.press("tab")
  tab.press("enter")
  expect tab.is_focused(new_name_field) and tab.value(new_name_field) == "oslo"

  // S and the space are shortcuts elsewhere.
  for key in ["space", "space", "O", "s", "l", "o", "space"] { tab.press(key) }
  expect tab.value(new_name_field) == "  Oslo "
  tab.press("enter")
  wait(300ms)
  expect in_cabinet(tab) == ["Lima", "Oslo", "Kyoto"] and tab.is_focused("Rename Oslo")
  expect not tab.is_visible(new_name_field)

  reload(tab)
  choose(tab, "Oslo")
  expect tally(tab) == tally_of(oslo)
  press(tab, "Keep this snow")
  expect stored_snow(tab, "Oslo") == keepsake.write(oslo)
}

test "a globe takes its snow to another city, and no other globe changes" {
  set_time_limit(180s)
  (oslo, lima) = (settled_globe("Oslo", degrees: 15.0), first_snow("Lima"))
  tab = open_cabinet([("Lima", lima), ("Oslo", keepsake.write(oslo)), ("Kyoto", none)])
  rename(tab, "Oslo", "New\u{a0}  York")
  expect in_cabinet(tab) == ["Lima", "New York", "Kyoto"] and tab.is_focused("Rename New York")
  moved = kept_globe(tab, "New York")
  expect moved.tilt == oslo.tilt and kept_parts(moved) == kept_parts(rehoused(oslo, "New York"))
  expect ["Lima", "Oslo", "Kyoto"].map(name => stored_snow(tab, name)) == [lima, none, none]
  expect tab.count(css(".damaged")) == 0
}

test "a blank name and another globe's are refused, and Escape or Cancel changes nothing" {
  set_time_limit(120s)
  (lima, oslo) = (first_snow("Lima"), first_snow("Oslo"))
  tab = open_cabinet([("Lima", lima), ("Oslo", oslo)])
  tab.click("Rename Lima")
  for (typed, reason) in [
    ("OSLO", "You already have a globe called Oslo."),
    ("   ", "A globe's name can't be blank."),
    ("Os\u{ad}lo", "You already have a globe called Oslo."),
    ("\u{200b}\u{a0}", "A globe's name can't be blank."),
  ] {
    save_as(tab, typed)
    expect complaint(tab) == reason
      and tab.is_focused(new_name_field)
      and tab.value(new_name_field) == typed
  }

  tab.type(new_name_field, "Riga")
  expect complaint(tab) == ""
  if each(true, false) { tab.press("escape") } else { tab.click("Cancel") }
  wait(300ms)
  expect not tab.is_visible(new_name_field) and tab.is_focused("Rename Lima")
  expect in_cabinet(tab) == ["Lima", "Oslo"]
  expect ["Lima", "Oslo", "Riga"].map(name => stored_snow(tab, name)) == [lima, oslo, none]

  // Only a blank name is refused, and not the one that's shown in its place.
  rename(tab, "Lima", "Nowhere")
  expect in_cabinet(tab) == ["Nowhere", "Oslo"]
}

test "Enter with nothing typed and a click outside each close the field, and change nothing" {
  set_time_limit(120s)
  tab = open_cabinet([("Oslo", settled_snow("Oslo")), ("Lima", settled_snow("Lima"))])
  before = save_cabinet(tab)
  tab.click("Rename Oslo")
  tab.press("enter")
  wait(300ms)
  expect not tab.is_visible(new_name_field) and tab.count(css(".toast")) == 0
  expect save_cabinet(tab) == before

  tab.click("Rename Oslo")
  tab.type(new_name_field, "Bern")
  tab.point_at(css(".renaming"), -20.0, -20.0)
  tab.pointer_down()
  tab.pointer_up()
  wait(300ms)
  expect not tab.is_visible(new_name_field) and in_cabinet(tab) == ["Oslo", "Lima"]
}

test "an old shelf's globe loses every old spelling, and picks up no snow that was left behind" {
  set_time_limit(120s)
  house = "Grandma\u{2019}s House"
  tab = open_cabinet(without_snow([house, "Oslo", "Grandma's House"]))
  tab.store_file("snow/nana's house", settled_snow("Nana's House").bytes)
  rename(tab, house, "Nana's House")
  reload(tab)
  expect on_shelf(tab) == ["Nana's House", "Oslo"]
  choose(tab, "Nana's House")
  expect has_fresh_snowfall(tab) and tab.count(css(".toast")) == 0
}

test "damaged snow stays damaged, even if it would fit the new city" {
  set_time_limit(120s)
  tab = open_cabinet(without_snow(["Lima"]))
  damage: List<u8> = each(settled_snow("Oslo").into_bytes(), [0xff, 0xfe])
  tab.store_file("snow/lima", damage)
  rename(tab, "Lima", "Oslo")
  expect tab.is_visible("Snow damaged")
  press(tab, exhibit("Oslo"))
  expect tab.is_visible("The snow that was kept in Oslo is damaged, so it gets a fresh snowfall.")

  // The first count is taken before Oslo's landed flakes have settled.
  wait(400ms)
  expect has_fresh_snowfall(tab)
}

test "a rename that there's no room for says so, and changes nothing" {
  set_time_limit(120s)
  pargue = settled_snow("Pargue", degrees: 180.0)
  tab = open_cabinet([("Lima", none), ("Pargue", pargue)])
  tab.set_storage_full(true)
  tab.click("Rename Pargue")
  for typed in ["Prague", "PARGUE"] {
    save_as(tab, typed)
    expect complaint(tab) == no_room
  }

  tab.set_storage_full(false)
  reload(tab)
  expect on_shelf(tab) == ["Lima", "Pargue"]
  expect stored_snow(tab, "Pargue") == pargue and stored_snow(tab, "Prague") is none
}

test "a tab that closed at any moment of a rename would leave the globe whole" {
  set_time_limit(120s)
  pargue = settled_snow("Pargue", degrees: 180.0)
  tab = open_cabinet([("Pargue", pargue)])
  always(
    () => ["Pargue", "Prague"].any(name => {
      tab.stored(:local, "shelf") == "\{\"names\":[\"{name}\"]}"
        and stored_snow(tab, name) == pargue
    }),
    () => rename(tab, "Pargue", "Prague"),
  )

  expect in_cabinet(tab) == ["Prague"]
}

test "of two tabs that rename at the same moment, only one gets a name or a globe" {
  set_time_limit(180s)
  (lima, oslo) = (first_snow("Lima"), first_snow("Oslo"))
  first = open_cabinet([("Lima", lima), ("Oslo", oslo)])
  second = open_page()
  press(second, "Open the cabinet")
  (name, typed, reason) = each(
    ("Oslo", "RIGA", "You already have a globe called Riga."),
    ("Lima", "Bern", "This globe has been removed or renamed in another tab."),
  )
  first.click("Rename Lima")
  first.type(new_name_field, "Riga")
  second.click("Rename {name}")
  second.type(new_name_field, typed)
  for tab in [first, second] { tab.click("Save") }
  wait(500ms)
  expect complaint(second) == reason and not first.is_visible(new_name_field)
  expect in_cabinet(first) == ["Riga", "Oslo"] and in_cabinet(second) == in_cabinet(first)
  expect ["Lima", "Oslo", "Bern"].map(kept => stored_snow(first, kept)) == [none, oslo, none]
  expect kept_globe(first, "Riga").tilt == 0.0
}

// The middles of Prague's larger parts, in a globe that's upside down.
fn overturned_skyline(tab: BrowserTab) -> List<TestColor> {
  parts = City("Prague").parts.filter(part => part.half_width > 8 and part.height > 20)
  parts.map(part => color(tab, 240 - part.column, 268 - part.top - part.height / 2))
}

test "the globe on show becomes Prague with its snow in the crown, here and in a saved file" {
  set_time_limit(300s)
  tab = open_page(address: "/?name=Pargue")
  tab.click("Turn over")
  let_snow_settle(tab)
  press(tab, "Keep this globe")
  pargue = kept_globe(tab, "Pargue")
  type_name(tab, "Lima")
  press(tab, "Keep this globe")
  choose(tab, "Pargue")
  old_skyline = overturned_skyline(tab)

  // What's on show gives way to what's kept.
  press(tab, "Shake")
  press(tab, "Open the cabinet")
  rename(tab, "Pargue", "Prague")
  file = save_cabinet(tab)
  close_cabinet(tab)
  expect on_shelf(tab) == ["Lima", "Prague"]
  expect_on_show(tab, "Prague")
  expect base_side(tab) == "top"
  skyline = overturned_skyline(tab)
  always(() => tally(tab) == all_on_the_glass, () => wait(10s))
  press(tab, "Keep this snow")
  expect kept_parts(kept_globe(tab, "Prague")) == kept_parts(pargue)

  reload(tab)
  type_name(tab, "Pargue")
  expect flakes(tab, "Adrift") > 2200 and tab.is_visible("Keep this globe")
  tab.close()

  friend = open_page(address: "/?name=Prague", browser: "friend")
  friend.click("Turn over")
  let_snow_settle(friend)
  expect overturned_skyline(friend) == skyline and skyline != old_skyline
  friend.close()

  other = open_cabinet([], browser: "elsewhere")
  add_file(other, file)
  expect in_cabinet(other) == ["Lima", "Prague"] and not file.contains("Pargue")
  expect not other.screen().contains("damaged")
  press(other, exhibit("Prague"))
  expect tally(other) == all_on_the_glass
}

// The canvas is labeled with the name that it's given for the plaque.
fn expect_on_show(tab: BrowserTab, name: Str) {
  expect tab.value(name_field) == name and tab.address() == "/?name={name}"
  expect tab.name_of(globe()).starts_with("A snow globe of {name}, with")
}

test "a new spelling leaves the snow on show alone, and no rename disturbs another tab's" {
  set_time_limit(180s)
  oslo = settled_globe("oslo")
  first = open_page(address: "/?name=oslo")
  shrink(first)
  stock(first, [("oslo", keepsake.write(oslo))])
  second = open_page(address: "/?name=oslo")
  shrink(second)
  always(
    () => tally(second) == tally_of(oslo),
    () => {
      press(first, "Shake")
      press(first, "Open the cabinet")
      rename(first, "oslo", "Oslo")
      close_cabinet(first)
      wait(500ms)
      expect_on_show(first, "Oslo")
      expect flakes(first, "Adrift") > 3600 and on_shelf(second) == ["Oslo"]
      choose(first, "Oslo")
      expect tally(first) == tally_of(oslo)

      press(first, "Open the cabinet")
      rename(first, "Oslo", "Bergen")
      wait(500ms)
    },
  )

  expect_on_show(second, "oslo")
  expect on_shelf(second) == ["Bergen"] and second.is_visible("Keep this globe")
}

test "renaming another globe leaves what's on show, even if it takes that name" {
  set_time_limit(120s)
  tab = open_page(address: "/?name=Riga")
  shrink(tab)
  stock(tab, [("Pargue", settled_snow("Pargue", degrees: 180.0))])
  press(tab, "Open the cabinet")
  rename(tab, "Pargue", "RIGA")
  close_cabinet(tab)
  expect_on_show(tab, "Riga")
  expect on_shelf(tab) == ["RIGA"] and has_fresh_snowfall(tab) and tab.is_visible("Turn over")
}

test "Undo finds a globe's place, whichever tab has renamed its neighbors" {
  set_time_limit(180s)
  tab = open_cabinet(without_snow(["Lima", "oslo", "Pargue", "Kyoto", "Bern"]))
  renamer = if each(true, false) { tab } else { open_page() }
  if renamer != tab { press(renamer, "Open the cabinet") }
  press(tab, "Remove Lima")
  rename(renamer, "oslo", "Oslo")
  press(tab, "Remove Kyoto")
  rename(renamer, "Pargue", "Prague")
  press(tab, css(".toast:first-child button", text: "Undo"))
  press(tab, "Undo")
  expect in_cabinet(tab) == ["Lima", "Oslo", "Prague", "Kyoto", "Bern"]
}

test "a globe that takes a removed one's name keeps its own snow when that Undo is used or goes" {
  set_time_limit(120s)
  pargue = settled_snow("Pargue", degrees: 180.0)
  tab = open_cabinet([("Prague", first_snow("Prague")), ("Pargue", pargue)])
  press(tab, "Remove Prague")
  rename(tab, "Pargue", "Prague")
  press(tab, each("Undo", "Dismiss"))
  expect in_cabinet(tab) == ["Prague"] and stored_snow(tab, "Prague") == pargue
}

test "on a phone, one of a hundred globes is given a long name by touch" {
  set_time_limit(180s)
  (long, longer) = ("w".repeat(200), "m".repeat(1000))
  names = List.filled_by(100, n => if n == 0 { longer } else { "Town {n}" })
  tab = open_cabinet(without_snow(names))

  // This is about what a keyboard leaves of the screen.
  tab.resize(390, 400)
  tab.tap("Rename Town 98")
  for typed in [longer, long] {
    tab.type(new_name_field, typed)
    for target in [new_name_field, "Save", "Cancel"] { expect_on_phone(tab, target) }
    tab.tap("Save")
    wait(300ms)
    if typed == longer { expect_on_phone(tab, "Save") }
  }

  expect in_cabinet(tab)[97..] == ["Town 97", long, "Town 99"]
  tab.tap("Rename {long}")
  expect_on_phone(tab, "Cancel")
  for part in ["html", ".cabinet", ".case", ".renaming"] {
    expect not tab.overflows_horizontally(css(part))
  }

  tab.tap("Cancel")
  expect tab.count(role(:dialog)) == 1
}

fn expect_on_phone(tab: BrowserTab, target: Str) {
  box = tab.bounding_box(target)
  expect box.x >= 0.0
    and box.x + box.width <= 390.0
    and box.y >= 0.0
    and box.y + box.height <= 400.0
}
