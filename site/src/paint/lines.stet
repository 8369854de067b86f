// Breaks a name into lines. unicode/wrapping won't do, since it leaves a long word whole.
import unicode

// Every line fits, and the last ends in "…" if any of the name is left out. `name` has single
// spaces between its words.
pub fn wrap(name: Str, most_lines: Int, fits: fn(Str) -> Bool) -> List<Text> {
  require most_lines >= 1

  var lines = List<Text>(), rest = name
  while not fits(rest) {
    line = first_line(rest, fits)
    if lines.size == most_lines - 1 or line.is_empty() {
      lines.push(with_ellipsis(first_line(rest, start => fits(with_ellipsis(start)))))
      return lines
    }

    lines.push(line)
    rest = rest[line.size..].trim_start()
  }

  lines.push(rest)
  lines
}

// As many whole words as fit, and then the start of the next if it's too long for any line.
fn first_line(text: Str, fits: fn(Str) -> Bool) -> Str {
  var end = 0
  for word in text.split(' ') {
    start = if end == 0 { 0 } else { end + 1 }
    if fits(text[..start + word.size]) {
      end = start + word.size
      continue
    }

    if fits(word) { break }
    cuts = letter_ends(word).map(cut => start + cut)
    count = cuts.partition_point(cut => fits(text[..cut]))
    if count > 0 { end = cuts[count - 1] }
    break
  }

  text[..end]
}

// A letter with its accents counts as one, and so does a flag or a joined emoji.
fn letter_ends(word: Str) -> List<Int> {
  var ends = List<Int>(), end = 0
  for letter in unicode.graphemes(word) {
    end += letter.size
    ends.push(end)
  }

  ends
}

// After Hebrew, Arabic and their kin, a right-to-left mark puts the dots on the left.
fn with_ellipsis(line: Str) -> Text {
  match line.char_list().last_where(sign => unicode.is_letter(sign)) {
    some('\u{590}'..='\u{8ff}' | '\u{fb1d}'..='\u{fdff}' | '\u{fe70}'..='\u{fefc}') =>
      "{line}…\u{200f}"
    else => "{line}…"
  }
}
