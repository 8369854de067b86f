// The windows, the moon, the hills and the ripples are chosen as they're painted, so only a picture
// can show that they're the same as ever. Each file in pinned/ is a coarse one, in hex colors.
import test_tabs { TestColor }
import ../buildings { Kind }
import ../city { City }
import ../helpers { let_snow_settle, open_page }
import ../snapshot { Snapshot, difference, save_postcard }
import ./theme { Theme }

const pinned = embed "pinned/"

// A tile is 12 cells square. One window going dark shows in its mean, and the way that a browser
// smooths edges doesn't.
const tile = 21

fn mean_color(card: Snapshot, left: Int, top: Int) -> TestColor {
  pixels = card.patch(left, top, tile, tile)
  TestColor {
    r: pixels.sum(pixel => pixel.r) / pixels.size,
    g: pixels.sum(pixel => pixel.g) / pixels.size,
    b: pixels.sum(pixel => pixel.b) / pixels.size,
  }
}

// The rows of tiles inside the glass. The snow is tipped into the crown, which is left out, so that
// a change to the physics makes no difference here.
fn mosaic(name: Str) -> List<List<TestColor>> {
  tab = open_page(address: "/?name={name}")
  tab.click("Turn over")
  let_snow_settle(tab)
  card = save_postcard(tab)
  List.filled_by(29, row => {
    y = (row - 15) * tile
    List
      .filled_by(38, column => (column - 19) * tile)
      .filter(x => F64(x + tile / 2).hypot(F64(y + tile / 2)) < 395.0)
      .map(x => mean_color(card, 1230 + x, 649 + y))
  })
}

fn from_hex(word: Str) -> TestColor {
  rgb = word.parse_digits(16) else panic("{word} isn't a color")
  TestColor { r: rgb >> 16, g: (rgb >> 8) & 255, b: rgb & 255 }
}

test "the pinned pictures have every kind of building and all five skies" {
  cities = pinned.map(((file, _)) => City(file.cut('.').0))
  expect Kind.all.all(kind => cities.any(city => city.kinds.has(kind)))
  expect Set.of(cities.map(city => Theme.of(city).sky)).size == 5
}

test "a city's windows, walls and sky look as they always have" with test_tabs {
  set_time_limit(300s)
  (file, bytes) = pinned[each(0..pinned.size)]
  expected = bytes.utf8_lossy().lines().map(line => line.words().list().map(from_hex))
  found = mosaic(file.cut('.').0)
  expect found.map(row => row.size) == expected.map(row => row.size)
  for y, row in found {
    for x, color in row { expect difference(color, expected[y][x]) <= 3 }
  }
}
