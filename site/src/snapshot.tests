// Saves a postcard and decodes it, which lets a test read a whole picture at once.
import gzip
import test_tabs { BrowserTab, TestColor, becomes_true }

// `bytes` has the red, green, blue and alpha of each pixel, row by row.
pub data Snapshot { width: Int, bytes: List<u8> }

// This uses the keyboard, since the pointer may have hold of the globe.
pub fn save_postcard(tab: BrowserTab) -> Snapshot {
  earlier = tab.downloads().size
  tab.press_in("Save a postcard", "enter")
  expect becomes_true(5s, () => tab.downloads().size > earlier)
  decode(tab.downloads()[earlier].body)
}

pub fn Snapshot.pixel(self, x: Int, y: Int) -> TestColor {
  at = 4 * (y * @width + x)
  TestColor { r: @bytes[at], g: @bytes[at + 1], b: @bytes[at + 2], a: @bytes[at + 3] }
}

pub fn Snapshot.patch(self, left: Int, top: Int, width: Int, height: Int) -> List<TestColor> {
  List.filled_by(width * height, n => @pixel(left + n % width, top + n / width))
}

// How far apart two colors are, in the channel where they differ most.
pub fn difference(first: TestColor, second: TestColor) -> Int {
  max((first.r - second.r).abs(), max((first.g - second.g).abs(), (first.b - second.b).abs()))
}

fn decode(png: [u8]) -> Snapshot {
  // A canvas gives 8 bits for each of four channels, with no interlacing.
  expect png[24..29] == [8, 6, 0, 0, 0]
  var packed = List<u8>(), at = 8
  while png.be32(at) is some(size) {
    if png[at + 4..].starts_with("IDAT") { packed.extend(png[at + 8..at + 8 + size]) }
    at += size + 12
  }

  width = Int(png.be32(16) else panic("a PNG has a header"))
  Snapshot { width, bytes: unfiltered(gzip.decompress(packed, format: :zlib), 4 * width) }
}

// Each row starts with the number of its filter, which guesses a byte from the pixels before it.
fn unfiltered(rows: [u8], stride: Int) -> List<u8> {
  var bytes = List<u8>()
  for start in 0..rows.size by stride + 1 {
    for x in 0..stride {
      at = bytes.size
      left = if x >= 4 { Int(bytes[at - 4]) } else { 0 }
      above = if start > 0 { Int(bytes[at - stride]) } else { 0 }
      corner = if x >= 4 and start > 0 { Int(bytes[at - stride - 4]) } else { 0 }
      bytes.push(u8.wrap(Int(rows[start + 1 + x]) + guess(rows[start], left, above, corner)))
    }
  }

  bytes
}

fn guess(filter: u8, left: Int, above: Int, corner: Int) -> Int {
  match filter {
    0 => 0
    1 => left
    2 => above
    3 => (left + above) / 2
    4 => nearer(left + above - corner, nearer(left + above - corner, left, above), corner)
    else => panic("a PNG has only five filters")
  }
}

fn nearer(target: Int, first: Int, second: Int) -> Int {
  if (first - target).abs() <= (second - target).abs() { first } else { second }
}

// The box around a patch of ink, such as a letter or a dot. Its edges are inked pixels.
pub data Mark { left: Int, top: Int, right: Int, bottom: Int }

pub fn Mark.width(self) -> Int { @right - @left + 1 }
pub fn Mark.height(self) -> Int { @bottom - @top + 1 }

// The separate patches of ink that lie wholly inside a box, from left to right.
pub fn Snapshot.marks(self, box: Mark, is_ink: fn(TestColor) -> Bool) -> List<Mark> {
  width = box.width()
  var unvisited = @patch(box.left, box.top, width, box.height()).map(pixel => is_ink(pixel))
  var marks = List<Mark>()
  for start in 0..unvisited.size {
    if not unvisited[start] { continue }
    var mark = Mark { left: box.right, top: box.bottom, right: box.left, bottom: box.top }
    var waiting: List<(Int, Int)> = [(box.left + start % width, box.top + start / width)]
    while waiting.pop() is some((x, y)) {
      if not (box.left <= x <= box.right and box.top <= y <= box.bottom) { continue }
      if not replace(edit unvisited[(y - box.top) * width + x - box.left], false) { continue }
      (mark.left, mark.right) = (min(mark.left, x), max(mark.right, x))
      (mark.top, mark.bottom) = (min(mark.top, y), max(mark.bottom, y))
      for n in 0..9 { waiting.push((x + n % 3 - 1, y + n / 3 - 1)) }
    }

    is_inside = box.left < mark.left
      and mark.right < box.right
      and box.top < mark.top
      and mark.bottom < box.bottom
    if is_inside { marks.push(mark) }
  }

  marks.sorted_by(mark => mark.left)
}

// Sorts marks into lines, from the top. A line ends where there's a row with no ink.
pub fn in_lines(marks: [Mark]) -> List<List<Mark>> {
  var lines = List<List<Mark>>(), bottom = -1
  for mark in marks.sorted_by(mark => mark.top) {
    if mark.top > bottom { lines.push([]) }
    lines[lines.size - 1].push(mark)
    bottom = max(bottom, mark.bottom)
  }

  lines.map(line => line.sorted_by(mark => mark.left))
}
