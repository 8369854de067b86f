// What the page tests share.
import json
import test_tabs { BrowserTab, TestColor, becomes_true, css, open_blank_tab, role, wait }
import ./cabinet_file
import ./census { Census }
import ./collection { Collection }
import ./flake { Rest }
import ./globe as whole { Globe }
import ./grid { Cell }
import ./keepsake
import ./names { name_key }
import ./sessions { settled_globe }

// Every frame is painted in software, so these tests go at the slowest rate that loses no time.
pub fn open_page(address: Str = "/", browser: Str = "tab") -> BrowserTab {
  tab = open_blank_tab(browser: browser)
  tab.resize(1100, 640)
  tab.visit(address)
  tab.set_frame_rate(10)
  wait(200ms)
  tab
}

pub fn globe() -> Text { css("#globe") }

// In a window of that size, a cell is one pixel. `x` and `y` are measured from the canvas's middle.
// The center of the glass is at -28 when it's upright, and at 28 when it's upside down.
pub fn from_middle(tab: BrowserTab, x: Int, y: Int) -> (F64, F64) {
  box = tab.bounding_box(globe())
  (box.width / 2.0 + F64(x), box.height / 2.0 + F64(y))
}

pub fn point(tab: BrowserTab, x: Int, y: Int) {
  (left, top) = from_middle(tab, x, y)
  tab.point_at(globe(), left, top)
}

pub fn color(tab: BrowserTab, x: Int, y: Int) -> TestColor {
  (left, top) = from_middle(tab, x, y)
  tab.color_at(globe(), left, top)
}

// The side of the canvas where the corners of the base are drawn, which stick out beyond the glass.
pub fn base_side(tab: BrowserTab) -> Text {
  corners = [(-160, 254), (160, 254), (-160, -254), (160, -254), (-254, 160), (254, 160)]
  match corners.map(((x, y)) => color(tab, x, y).a == 255) {
    [true, true, false, false, false, false] => "bottom"
    [false, false, true, true, false, false] => "top"
    [false, false, false, false, true, false] => "left"
    [false, false, false, false, false, true] => "right"
    else => "elsewhere"
  }
}

pub const name_field = "Type any name, and a city grows from it"

pub fn type_name(tab: BrowserTab, name: Str) {
  tab.type(name_field, name)
  wait(400ms)
}

// The number of flakes that the page gives for a place, such as "Adrift".
pub fn flakes(tab: BrowserTab, place: Str) -> Int {
  row = tab.texts(css(".tally dt")).find(place) else panic("the page doesn't list {place}")
  tally(tab)[row].replace(",", "").to_int() else panic("that isn't a number")
}

// A small window is much quicker to paint, which suits a test that has to wait for the snow.
pub fn shrink(tab: BrowserTab) { tab.resize(800, 200) }

pub fn let_snow_settle(tab: BrowserTab) {
  shrink(tab)
  wait(2s)
  expect becomes_true(60s, () => flakes(tab, "Adrift") == 0)
  tab.resize(1100, 640)
  wait(200ms)
}

// All that's kept of each flake.
pub fn kept_parts(kept: Globe) -> List<(Cell, F64, Rest?)> {
  kept.snow.flakes.map(flake => (flake.cell, flake.weight, flake.rest))
}

// A change to the collection waits for a frame, and then for the disk.
pub fn press(tab: BrowserTab, target: Str) {
  tab.click(target)
  wait(300ms)
}

pub fn reload(tab: BrowserTab) {
  tab.reload()
  wait(300ms)
}

// An open cabinet is inside `.shelf` too, so this reads only the plank.
pub fn on_shelf(tab: BrowserTab) -> List<Text> { tab.texts(css(".plank li")) }

pub fn choose(tab: BrowserTab, name: Str) { press(tab, css(".shelf a", text: name)) }

pub fn tally(tab: BrowserTab) -> List<Text> { tab.texts(css(".tally dd")) }

// The tally of a globe that has gathered its snow in the crown.
pub const all_on_the_glass: List<Text> = ["0", "0", "0", "4,000"]

pub fn has_fresh_snowfall(tab: BrowserTab) -> Bool { 2200 < flakes(tab, "Adrift") < 3200 }

pub fn tally_of(kept: Globe) -> List<Text> {
  Census.of(kept.snow).counts.map(count => count.with_commas())
}

pub fn stored_snow(tab: BrowserTab, name: Str) -> Text? {
  tab.stored_file("snow/{name_key(name)}")?.text()
}

pub fn kept_globe(tab: BrowserTab, name: Str) -> Globe {
  keepsake.read(stored_snow(tab, name) else "", name) else panic("{name} has no sound snow")
}

// Puts these names in the browser, each with its snow if it has any, and reloads the page.
pub fn stock(tab: BrowserTab, globes: [(Text, Text?)]) {
  for (name, snow) in globes {
    if snow is some(text) { tab.store_file("snow/{name_key(name)}", text.bytes) }
  }

  tab.store(:local, "shelf", json.encode(Collection { names: globes.map(((name, _)) => name) }))
  reload(tab)
}

pub fn settled_snow(name: Str, degrees: F64 = 0.0) -> Text {
  keepsake.write(settled_globe(name, degrees: degrees))
}

// Any moment will do where the snow is only compared.
pub fn first_snow(name: Str) -> Text { keepsake.write(Globe(name)) }

pub fn without_snow(names: [Text]) -> List<(Text, Text?)> { names.map(name => (name, none)) }

// Opens the page with these globes kept, and then its cabinet.
pub fn open_cabinet(globes: [(Text, Text?)], browser: Str = "tab") -> BrowserTab {
  tab = open_page(browser: browser)
  stock(tab, globes)
  press(tab, "Open the cabinet")
  tab
}

pub fn close_cabinet(tab: BrowserTab) {
  tab.press("escape")
  expect not tab.is_visible(role(:dialog))
}

pub fn in_cabinet(tab: BrowserTab) -> List<Text> { tab.texts(css(".cabinet .label")) }

pub fn exhibit(name: Str) -> Text { css(".cabinet .choice", text: name) }

pub fn save_cabinet(tab: BrowserTab) -> Text {
  earlier = tab.downloads().size
  tab.click("Save the cabinet")
  expect becomes_true(5s, () => tab.downloads().size > earlier)
  expect tab.downloads().map(file => file.name)
    == List.filled(earlier + 1, Text("Snow globe cabinet.json"))
  tab.downloads()[earlier].text()
}

// Each name in a saved cabinet, and the JSON that stands for its snow.
pub fn globes_in(file: Str) -> List<(Text, Text?)> {
  globes = cabinet_file.read(file) else panic("that isn't a cabinet")
  globes.map(entry => (entry.name, entry.snow?.json()))
}

pub fn add_file(tab: BrowserTab, contents: [u8]) {
  tab.add_file("chosen", "application/octet-stream", contents)
  tab.type(css("input[type=file]"), "chosen")
  wait(500ms)
}

pub const new_name_field = "New name"

pub fn rename(tab: BrowserTab, name: Str, typed: Str) {
  tab.click("Rename {name}")
  save_as(tab, typed)
}

pub fn save_as(tab: BrowserTab, typed: Str) {
  tab.type(new_name_field, typed)
  press(tab, "Save")
}
