// Says how a name is shown, and which names count as the same.
import unicode

pub const first_name = "Winterhaven"
const blank_name = "Nowhere"
const dot_above = '\u{307}'

const suggestions: List<Text> = [
  "Tromsø", "Kyoto", "Prague", "Reykjavík", "Québec", "Samarkand", "Edinburgh", "Tallinn",
  "Sapporo", "Chicago", "Vienna", "Ushuaia", "Kraków", "Bruges", "Harbin", "Timbuktu", "Atlantis",
  "Camelot", "Xanadu", "El Dorado", "Little Snoring", "Grandma's House",
]

// The name that goes on the plaque, for what someone has typed.
pub fn engraved(typed: Str) -> Text { spelled(typed) else blank_name }

// This is none for a blank name. A word keeps its invisible characters, which join emoji and shape
// Persian letters.
pub fn spelled(typed: Str) -> Text? {
  words = unicode
    .split_where(unicode.trim(typed), sign => sign.is_space())
    .filter(word => not word.char_list().all(is_invisible))
  if words.is_empty() { none } else { words.join(" ") }
}

// Names with the same key count as the same name. A city grows from its key, so any change here
// changes globes that people have kept.
pub fn name_key(name: Str) -> Text {
  without_dots_on_i(unicode.name_key(with_plain_signs(engraved(name))))
}

pub fn is_same_city(first: Str, second: Str) -> Bool { name_key(first) == name_key(second) }

fn with_plain_signs(name: Str) -> Text {
  var plain = ""
  for sign in name.chars {
    match sign {
      '\u{2018}' | '\u{2019}' | '\u{2bb}' | '\u{2bc}' => plain.add("'")
      '\u{201c}' | '\u{201d}' => plain.add("\"")
      'ı' => plain.add("i")
      else => if not is_invisible(sign) { plain.push_char(sign) }
    }
  }

  plain
}

fn is_invisible(sign: Char) -> Bool {
  sign is '\u{ad}' | '\u{200b}'..='\u{200f}' | '\u{202a}'..='\u{202e}' | '\u{2060}'
    | '\u{2066}'..='\u{2069}' | '\u{fe0e}' | '\u{fe0f}' | '\u{feff}'
}

// In lower case, İ is an i and then a dot above.
fn without_dots_on_i(lower: Str) -> Text {
  var kept = "", is_on_i = false
  for sign in unicode.nfd(lower).chars {
    if is_on_i and sign == dot_above { continue }
    kept.push_char(sign)
    is_on_i = sign == 'i' or (is_on_i and is_clear_of_dot(sign))
  }

  unicode.nfc(kept)
}

// A mark such as a dot below means the same whether it's typed before a dot above or after it.
fn is_clear_of_dot(mark: Char) -> Bool {
  unicode.nfd("{mark}{dot_above}") == unicode.nfd("{dot_above}{mark}")
}

pub fn other_than(name: Str) -> List<Text> {
  suggestions.filter(other => not is_same_city(other, name))
}

expect engraved("  New   York ") == "New York" and engraved(" \u{a0}") == "Nowhere"
expect spelled(" \u{200b}\u{a0}") is none and spelled(" Nowhere") == "Nowhere"
expect other_than("Oslo").has("Kyoto") and not other_than("KYOTO").has("Kyoto")
