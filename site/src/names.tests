import fnv
import sim
import unicode
import ./city { City }

// The characters that README.md lists, spelled out apart from the code.
const spaces = "\t\n\u{b}\u{c}\r \u{85}\u{a0}\u{1680}\u{2000}\u{2001}\u{2002}\u{2003}\u{2004}"
  + "\u{2005}\u{2006}\u{2007}\u{2008}\u{2009}\u{200a}\u{2028}\u{2029}\u{202f}\u{205f}\u{3000}"

const apostrophes = "\u{2018}\u{2019}\u{2bb}\u{2bc}"
const quotes = "\u{201c}\u{201d}"

const invisibles = "\u{ad}\u{200b}\u{200c}\u{200d}\u{200e}\u{200f}\u{202a}\u{202b}\u{202c}\u{202d}"
  + "\u{202e}\u{2060}\u{2066}\u{2067}\u{2068}\u{2069}\u{fe0e}\u{fe0f}\u{feff}"

// The key that a plainly spelled name has always had. Kept globes depend on it.
fn lasting_key(plain: Str) -> Text {
  if plain.is_blank() { "nowhere" } else { unicode.name_key(plain).words().list().join(" ") }
}

fn singly(text: Str) -> List<Text> { text.char_list().map(sign => "{sign}") }

table Sign    | plain: Str {
  space       | " "
  apostrophe  | "'"
  quote       | "\""
  i           | "i"
  i_acute     | "í"
  i_dot_below | "ị"
  z_dot       | "ż"
  e_acute     | "é"
  acute       | "\u{301}"
  sharp_s     | "ß"
  hangul      | "한"
  tree        | "🎄"
}

fn Sign.spellings(self) -> List<Text> {
  others: List<Text> = match self {
    :space => singly(spaces) + [" \u{a0} "]
    :apostrophe => singly(apostrophes)
    :quote => singly(quotes)
    :i => ["I", "İ", "ı", "i\u{307}", "I\u{307}", "ı\u{307}", "İ\u{307}"]
    :i_acute => ["Í", "ı\u{301}", "İ\u{301}", "i\u{307}\u{301}"]
    :i_dot_below => ["Ị", "ı\u{323}", "İ\u{323}", "I\u{323}\u{307}", "Ị\u{307}"]
    :z_dot => ["Ż", "z\u{307}"]
    :e_acute => ["É", "e\u{301}"]
    :sharp_s => ["SS"]
    :hangul => ["\u{1112}\u{1161}\u{11ab}"]
    :acute | :tree => []
  }

  others + [Text(@plain)]
}

// One way to type these signs, with invisible characters strewn before and after any character.
fn any_spelling(signs: [Sign]) -> Text {
  var typed = any_invisibles()
  for sign in signs {
    for part in sim.one_of(sign.spellings()).chars { typed.add("{part}{any_invisibles()}") }
  }

  typed
}

fn any_invisibles() -> Text {
  if Sim.below(4) > 0 { "" } else { sim.one_of(singly(invisibles)) + any_invisibles() }
}

test "however a name is typed, it gives the city of its plain spelling" (signs: List<Sign>) {
  typed = any_spelling(signs)
  seed = fnv.hash_32(lasting_key(signs.map(sign => sign.plain).join("")))
  expect City(typed).seed == seed
  expect City(engraved(typed)).seed == seed
}

test "each listed spelling counts as the plain one, at either end of a name or within it" {
  pairs = Sign.all.flat_map(sign => sign.spellings().map(typed => (typed, Text(sign.plain))))
    + singly(invisibles).map(typed => (typed, Text("")))
  for (typed, plain) in pairs {
    expect name_key("{typed}a{typed}b {typed} c{typed}")
      == lasting_key("{plain}a{plain}b {plain} c{plain}")
    expect name_key(typed) == lasting_key(plain)
  }
}

test "every other character counts as it always has" {
  set_time_limit(120s)
  listed = Set.of("{spaces}{apostrophes}{quotes}{invisibles}İı".char_list())
  for code in 0..0x11_0000 {
    sign = Char.of(u32(code)) else continue
    if listed.has(sign) or code == 0x307 { continue }
    name = "{sign}I{sign} z{sign}"
    expect name_key(name) == lasting_key(name)
  }
}

test "any other accent counts as it always has, on any Latin, Greek or Cyrillic letter" {
  set_time_limit(120s)
  for code in 0x41..0x2000 {
    letter = Char.of(u32(code)) else continue
    if letter is 'İ' | 'ı' or not (unicode.is_upper(letter) or unicode.is_lower(letter)) {
      continue
    }

    for accent in 0x300..0x370 {
      name = "{letter}{Char(u32(accent))}"
      if accent != 0x307 { expect name_key(name) == lasting_key(name) }
    }
  }
}

test "a dot above still counts unless it's directly on an i" {
  for name in [
    "z\u{307}",
    "\u{307}i",
    "i \u{307}",
    "ia\u{307}",
    "í\u{307}",
    "j\u{307}",
    "l\u{307}",
  ] {
    expect name_key(name) == lasting_key(name)
  }
}

test engraved {
  "Grandma\u{2019}s \u{201c}İzmir\u{201d}" => "Grandma\u{2019}s \u{201c}İzmir\u{201d}"
  "\u{3000}New\u{a0}\u{202f}York\u{85}"    => "New York"
  "New \u{200b} York \u{200e}"             => "New York"
  "Os\u{feff}lo"                           => "Os\u{feff}lo"
  "👩\u{200d}🚀 ❤\u{fe0f}"                 => "👩\u{200d}🚀 ❤\u{fe0f}"
  "خرم\u{200c}آباد"                        => "خرم\u{200c}آباد"
  "\u{200b} \u{ad}\u{feff}"                => "Nowhere"
}
