import unicode
import ./city { name_key }

pub const first_name = "Winterhaven"

const suggestions: List<Text> = [
  "Tromsø", "Kyoto", "Prague", "Reykjavík", "Québec", "Samarkand", "Edinburgh", "Tallinn",
  "Sapporo", "Chicago", "Vienna", "Ushuaia", "Kraków", "Bruges", "Harbin", "Timbuktu", "Atlantis",
  "Camelot", "Xanadu", "El Dorado", "Little Snoring", "Grandma's House",
]

// The name that goes on the plaque, for what someone has typed.
pub fn engraved(typed: Str) -> Text {
  name = unicode.trim(typed).words().list().join(" ")
  if name.is_empty() { "Nowhere" } else { name }
}

pub fn other_than(name: Str) -> List<Text> {
  suggestions.filter(other => name_key(other) != name_key(name))
}

expect engraved("  New   York ") == "New York" and engraved(" \u{a0}") == "Nowhere"
expect other_than("Oslo").has("Kyoto") and not other_than("KYOTO").has("Kyoto")
