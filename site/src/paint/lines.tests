// Here every character is one column wide, even an accent, so that a cut within a letter would
// show.
fn wrapped(name: Str, most_lines: Int, columns: Int) -> List<Text> {
  wrap(name, most_lines, line => line.char_count() <= columns)
}

test wrapped {
  "New York", 2, 8                    => ["New York"]
  "New York", 2, 7                    => ["New", "York"]
  "El Pueblo de Nuestra Señora la Reina de los Ángeles", 2, 30 => ["El Pueblo de Nuestra Señora la", "Reina de los Ángeles"]
  "El Pueblo de Nuestra Señora la Reina de los Ángeles", 4, 18 => ["El Pueblo de", "Nuestra Señora la", "Reina de los", "Ángeles"]
  "El Pueblo de Nuestra Señora la Reina de los Ángeles", 2, 17 => ["El Pueblo de", "Nuestra Señora…"]
  "Llanfairpwllgwyngyllgogerychwyrndrobwllllantysiliogogogoch", 2, 29 => ["Llanfairpwllgwyngyllgogerychw", "yrndrobwllllantysiliogogogoch"]
  "St Llanfairpwll", 2, 8             => ["St Llanf", "airpwll"]
  "wwwwwwwww", 2, 4                   => ["wwww", "www…"]
  "Que\u{301}bec", 3, 3               => ["Qu", "e\u{301}b", "ec"]
  "a👩\u{200d}🚀🇳🇴🇸🇪", 4, 3           => ["a", "👩\u{200d}🚀", "🇳🇴", "🇸🇪"]
  "ab 👨\u{200d}👩\u{200d}👧 c", 4, 4 => ["ab", "…"]
  "תל אביב יפו", 1, 9                 => ["תל אביב…\u{200f}"]
}

table Letter | spelling: Str {
  plain      | "w"
  accented   | "e\u{323}\u{302}"
  flag       | "🇳🇴"
  astronaut  | "👩\u{200d}🚀"
}

type Word = List<Letter> where 1 <= it.size <= 12
type Words = List<Word> where 1 <= it.size <= 8
type Columns = Int where 4 <= it <= 24
type LineCount = Int where 1 <= it <= 4

fn spelled(letters: [Letter]) -> Text { letters.map(letter => letter.spelling).join("") }

test "any name is broken only where it may be, and as late as it can be" (
  words: Words,
  most_lines: LineCount,
  columns: Columns,
) {
  name = words.map(word => spelled(word)).join(" ")

  // A line may end after a word, or between the letters of one that's too long for a line.
  var breaks = List<Int>(), letter_breaks: List<Int> = [0], start = 0
  for word in words {
    for count in 1..=word.size {
      end = start + spelled(word[..count]).size
      letter_breaks.push(end)
      if count == word.size or spelled(word).char_count() > columns { breaks.push(end) }
    }

    start += spelled(word).size + 1
  }

  lines = wrapped(name, most_lines, columns)
  expect 1 <= lines.size <= most_lines
  var at = 0
  for number, line in lines {
    expect line.char_count() <= columns
    latest = breaks.last_where(end => end > at and name[at..end].char_count() <= columns)
    if line.strip_suffix("…") is some(kept) {
      expect number == most_lines - 1 and latest != name.size
      expect name[at..].starts_with(kept) and letter_breaks.has(at + kept.size)
      return
    }

    expect latest == at + line.size and name[at..].starts_with(line)
    at = name.size - name[at + line.size..].trim_start().size
  }

  expect at == name.size
}
