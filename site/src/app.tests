import test_tabs { BrowserTab, TestColor, css, wait }
import ./city { City }
import ./dice { Dice }
import ./helpers { color, globe, name_field, on_shelf, open_page, press, shrink, type_name }
import ./part { Part }

with test_tabs

// The color at the middle of a part, when the globe is upright.
fn color_of(tab: BrowserTab, part: Part) -> TestColor {
  color(tab, part.column - 240, part.top + part.height / 2 - 268)
}

test "a typed name grows its city, and its address gives the same one in another tab" {
  set_time_limit(120s)
  parts = City("Atlantis").parts.filter(part => part.half_width > 8 and part.height > 20)
  onion = parts.first_where(part => part.outline == :onion) else panic("Atlantis has a golden dome")
  tab = open_page()
  type_name(tab, "Atlantis")
  wait(1s)
  expect tab.title() == "Atlantis in a Snow Globe"
  expect tab.name_of(globe()).starts_with("A snow globe of Atlantis, with a canal house, offices,")
  gold = color_of(tab, onion)
  expect gold.r > 180 and gold.g > 130 and gold.b < 90

  colors = parts.map(part => color_of(tab, part))
  address = tab.address()
  tab.close()
  friend = open_page(address: address)
  wait(1s)
  expect friend.value(name_field) == "Atlantis"
  expect parts.map(part => color_of(friend, part)) == colors
}

test "a blank name is Nowhere, even after a reload, and any other text will do" {
  set_time_limit(120s)
  tab = open_page()
  type_name(tab, "")
  tab.reload()
  expect tab.title() == "Nowhere in a Snow Globe"
  type_name(tab, "<b>東京 & ☃?#%")
  tab.reload()
  expect tab.title() == "<b>東京 & ☃?#% in a Snow Globe"
}

test "New York is one city with any kind of space, from the field and from a link" {
  set_time_limit(120s)
  label = "A snow globe of New York, with a domed hall, a skyscraper, a cottage, a clock tower, "
    + "a cottage, offices, a canal house and a fir"
  tab = open_page()
  shrink(tab)
  for space in ["\u{a0}", "\u{202f}", "\u{3000}", " \u{200b} "] {
    tab.visit("/?name=New{space.percent_encode()}York")
    expect tab.name_of(globe()) == label
    type_name(tab, "Oslo")
    type_name(tab, "New{space}York")
    expect tab.name_of(globe()) == label
  }
}

test "a name that can't be seen is Nowhere" {
  set_time_limit(120s)
  tab = open_page()
  type_name(tab, "\u{200b}")
  expect tab.name_of(globe()) == "A snow globe of Nowhere, with {City("Nowhere").description()}"
}

test "a surprise is a different city each time" {
  set_time_limit(120s)
  tab = open_page()
  for _ in 0..3 {
    before = tab.value(name_field)
    tab.click("Surprise me")
    wait(400ms)
    expect tab.value(name_field) != before
    expect tab.title() == "{tab.value(name_field)} in a Snow Globe"
  }
}

test "pressing things at random breaks nothing" {
  set_time_limit(300s)
  tab = open_page()
  tab.set_frame_rate(2)
  tab.run_random_steps(30)
}

test "a long name is taken whole" {
  set_time_limit(120s)
  village = "Llanfairpwllgwyngyllgogerychwyrndrobwllllantysiliogogogoch"
  tab = open_page()
  type_name(tab, village)
  expect tab.title() == "{village} in a Snow Globe"
}

test "a name that's cut short on the plaque is whole in its city, its link and the shelf" {
  set_time_limit(120s)
  (name, other) = ("w".repeat(256), "w".repeat(255) + "x")
  expect City(name).kinds != City(other).kinds
  tab = open_page()
  for typed in [name, other] {
    type_name(tab, typed)
    expect tab.name_of(globe()) == "A snow globe of {typed}, with {City(typed).description()}"
    press(tab, "Keep this globe")
    tab.click("Copy a link")
    expect tab.copied()?.ends_with("/?name={typed}") == true
  }

  expect on_shelf(tab) == [other, name]
}

// A name of this many signs, from several scripts and from what has a meaning in an address.
fn made_up_name(length: Int) -> Text {
  signs: List<Text> = [
    "a", "W", "é", "ß", "Ж", "東", "ع", "🎄", "7", "e d", "&", "+", "%", "#", "/",
  ]
  var dice = Dice(u32(length)), name = ""
  for _ in 0..length { name.add(dice.pick(signs)) }
  name
}

test "a name of any length or script gives its own city, and so do its link and the shelf" {
  set_time_limit(180s)
  name = made_up_name(each(1, 4, 16, 64, 256))
  label = "A snow globe of {name}, with {City(name).description()}"
  tab = open_page()
  type_name(tab, name)
  expect tab.name_of(globe()) == label

  press(tab, "Keep this globe")
  tab.click("Copy a link")
  type_name(tab, "Oslo")
  tab.click(css(".shelf a"))
  wait(400ms)
  expect tab.name_of(globe()) == label

  link = tab.copied() else panic("no link was copied")
  tab.visit("/{link.cut_last('/').1 else ""}")
  expect tab.name_of(globe()) == label
}
