import test_tabs { BrowserTab, TestColor, wait }
import ../dice { Dice }
import ../helpers { color, let_snow_settle, open_page, point, type_name }
import ../snapshot { Mark, Snapshot, difference, in_lines, save_postcard }

with test_tabs

// The color on a postcard of what `color` reads from the screen.
fn printed(card: Snapshot, x: Int, y: Int) -> TestColor {
  card.pixel(1230 + (7 * x).floor_div(4), 600 + (14 * y + 7).floor_div(8))
}

// The card has finer pixels than the screen, so they can be compared only away from edges.
fn is_plain(card: Snapshot, x: Int, y: Int) -> Bool {
  List
    .filled_by(9, n => printed(card, x + n % 3 - 1, y + n / 3 - 1))
    .all(near => difference(near, printed(card, x, y)) <= 4)
}

test "a postcard shows the globe as it is on the screen, with its tilt and its drifts" {
  set_time_limit(180s)
  tab = open_page()
  type_name(tab, "Prague")
  for _ in 0..8 { tab.press_in("Twist", "right") }
  let_snow_settle(tab)
  card = save_postcard(tab)

  places = List.filled_by(3600, n => (n % 60 * 9 - 270, n / 60 * 9 - 270))
  var compared = 0, snowy = 0
  for (x, y) in places.filter(((x, y)) => is_plain(card, x, y)) {
    shown = color(tab, x, y)
    if shown.a < 255 { continue }
    expect difference(printed(card, x, y), shown) <= 8
    compared += 1
    if shown.b > 240 { snowy += 1 }
  }

  expect compared > 1200 and snowy > 10
}

fn plaque(card: Snapshot) -> List<TestColor> { card.patch(1130, 940, 200, 50) }
fn greeting(card: Snapshot) -> List<TestColor> { card.patch(110, 545, 620, 160) }

// Fonts differ between machines, so this compares cards with each other and doesn't read them.
test "the greeting and the plaque have the latest name, whatever was on show before" {
  set_time_limit(180s)
  fresh = open_page(address: "/?name=Prague")
  wait(1s)
  expected = save_postcard(fresh)
  fresh.close()
  expect greeting(expected).count(pixel => pixel.r > 200) > 2000
  expect plaque(expected).count(pixel => pixel.r < 100) > 300

  tab = open_page()
  type_name(tab, each("Vienna", "PRAGUE"))
  earlier = save_postcard(tab)
  expect greeting(earlier) != greeting(expected) and plaque(earlier) != plaque(expected)
  type_name(tab, "Prague")
  card = save_postcard(tab)
  expect greeting(card) == greeting(expected) and plaque(card) == plaque(expected)
}

test "a postcard is opaque, and a long name stays clear of its border and the globe" {
  set_time_limit(120s)
  card = save_postcard(open_page(address: "/?name={"W".repeat(each(40, 300))}"))
  expect card.patch(0, 0, 1800, 1200).all(pixel => pixel.a == 255)
  for (x, y) in [(10, 600), (1790, 600), (900, 10), (900, 1190)] {
    expect card.pixel(x, y) == TestColor { r: 0xf6, g: 0xef, b: 0xdf, a: 255 }
  }

  expect greeting(card).any(pixel => pixel.r > 150)
  for left in [40, 740] {
    expect card.patch(left, 440, 60, 280).all(pixel => pixel.r < 60)
  }
}

fn card_for(name: Str) -> Snapshot {
  save_postcard(open_page(address: "/?name={name.percent_encode()}"))
}

// What's engraved within an upright plaque's border, between its two screws. The border's corners
// leave specks that are one pixel wide.
fn plaque_lines(card: Snapshot) -> List<List<Mark>> {
  marks = card
    .marks(Mark { left: 1000, top: 936, right: 1460, bottom: 993 }, pixel => pixel.r < 145)
    .filter(mark => mark.width() > 1)
  in_lines(marks[1..marks.size - 1])
}

fn greeting_lines(card: Snapshot) -> List<List<Mark>> {
  in_lines(card.marks(Mark { left: 95, top: 530, right: 745, bottom: 900 }, pixel => pixel.r > 130))
}

fn ends_in_dots(lines: [List<Mark>]) -> Bool {
  line = lines[lines.size - 1]
  tallest = lines[0].map(mark => mark.height()).max() else panic("a line has a mark")
  line.size >= 3 and line[line.size - 3..].all(mark => 2 * mark.height() < tallest)
}

test "Winterhaven stays on one line, in letters as large as will fit" {
  set_time_limit(120s)
  card = card_for("Winterhaven")
  [engraved] = plaque_lines(card) else panic("the plaque should have one line")
  [greeted] = greeting_lines(card) else panic("the greeting should have one line")

  // The plaque's largest letters are 45 pixels, and the greeting runs from 110 to 730.
  expect engraved.any(mark => mark.height() >= 28)
  expect greeted[0].left < 130 and greeted.any(mark => mark.right > 710)
}

test "Llanfairpwll's full name takes two lines on the plaque, and isn't cut short" {
  set_time_limit(120s)
  card = card_for("Llanfairpwllgwyngyllgogerychwyrndrobwllllantysiliogogogoch")
  (engraved, greeted) = (plaque_lines(card), greeting_lines(card))
  expect engraved.size == 2 and not ends_in_dots(engraved)
  expect 2 <= greeted.size <= 4 and not ends_in_dots(greeted)
}

test "a name of 256 letters has two lines on the plaque and four in the greeting, ending in dots" {
  set_time_limit(120s)
  card = card_for("w".repeat(256))
  (engraved, greeted) = (plaque_lines(card), greeting_lines(card))
  expect engraved.size == 2 and ends_in_dots(engraved)
  expect greeted.size == 4 and ends_in_dots(greeted)
}

// An o is about as wide as it's tall in any font, and over two fifths as tall as the font's size.
fn expect_whole_letters(lines: [List<Mark>], count: Int, most_lines: Int, smallest_size: Int) {
  marks = lines.flat_map(line => line)
  is_cut_short = ends_in_dots(lines)
  letters = marks[..if is_cut_short { marks.size - 3 } else { marks.size }]
  for letter in letters {
    expect 5 * letter.width() >= 4 * letter.height() and 9 * letter.height() >= 4 * smallest_size
  }

  if is_cut_short {
    expect letters.size < count and lines.size == most_lines
  } else {
    expect letters.size == count and lines.size <= most_lines
  }
}

test "at any length, every letter is there at its full shape and size, or dots say that it isn't" {
  set_time_limit(180s)
  count = each(3, 20, 30, 40, 55, 75, 100, 256)
  var dice = Dice(u32(count)), name = "o"
  has_spaces = each(false, true)
  for _ in 1..count {
    name.add(if has_spaces and dice.chance(20) { " o" } else { "o" })
  }

  card = card_for(name)

  // The plaque's 12 cells are 21 of the card's pixels.
  expect_whole_letters(plaque_lines(card), count, 2, 21)
  expect_whole_letters(greeting_lines(card), count, 4, 48)
}

test "a long greeting stays clear of the globe at any tilt, even one that's pulled toward it" {
  set_time_limit(180s)
  tab = open_page(address: "/?name={"o".repeat(256)}")
  tab.resize(1400, 640)
  for _ in 0..each(0, 4, 6, 8) { tab.press_in("Twist", "right") }
  wait(2s)
  if each(false, true) {
    point(tab, 0, 0)
    tab.pointer_down()
    point(tab, -150, 0)
    wait(1s)
  }

  // Where each row of the greeting ends, and a little beyond, the screen has nothing of the globe.
  card = save_postcard(tab)
  gold = TestColor { r: 0xe9, g: 0xc2, b: 0x73, a: 255 }
  var rows = 0
  for y in 545..790 by 4 {
    end = card.patch(0, y, 760, 1).find_last_where(pixel => pixel == gold) else continue
    for x in [end, end + 8] {
      expect color(tab, (x - 1230) * 4 / 7, (y - 600) * 4 / 7).a < 128
    }

    rows += 1
  }

  expect rows >= 16
}
