import fnv
import ./buildings { Kind }
import ./grid { Cell }
import ./part { Facade, Material, Outline, Part }

test "capitals, spacing and the way an accent is typed don't change a city" {
  expect City("  são   PAULO ") == City("São Paulo")
  expect City("Sa\u{303}o Paulo") == City("São Paulo")
  expect City("Sao Paulo") != City("São Paulo")
}

test "a curly apostrophe gives the straight one's city, and no apostrophe gives another" {
  expect City("Grandma\u{2019}s House").description()
    == "a cottage, apartments, a canal house, a skyscraper, apartments, a cottage and a domed hall"
  expect City("Grandmas House").kinds != City("Grandma's House").kinds
}

test "a Turkish name gives one city, in capitals or not" {
  for name in ["İzmir", "İZMİR", "I\u{307}zmir", "izmir"] {
    expect City(name).kinds
      == [:apartments, :fir, :apartments, :cathedral, :cottage, :domed_hall, :fir, :apartments]
  }

  for name in ["Diyarbakır", "DIYARBAKIR"] {
    expect City(name).kinds
      == [:fir, :pagoda, :apartments, :offices, :clock_tower, :skyscraper, :domed_hall]
  }
}

test "invisible characters don't change a city, even between a letter and its accent" {
  expect City("\u{200e}Os\u{ad}lo").seed == 1175763530
  expect City("Que\u{200b}\u{301}bec").seed == 1907184115
  expect City("\u{200b}").seed == 1556353089 and City("Nowhere").seed == 1556353089
}

test "three hundred names give three hundred skylines" {
  expect Set.of(List.filled_by(300, n => City("Town {n}").parts)).size == 300
}

test "any name gives a full skyline that fits in the glass" (name: Text) {
  city = City(name)
  expect city.kinds.size >= 5
  for part in city.parts {
    for column in [part.column - part.half_width - 10, part.column + part.half_width + 10] {
      expect Cell { column, row: part.top - 40 }.is_in_glass()
      expect Cell { column, row: part.top + part.height }.is_in_glass()
    }
  }
}

test "a description lists the buildings in order" {
  city = City { seed: 0, kinds: [:fir, :pagoda, :offices], parts: [] }
  expect city.description() == "a fir, a pagoda and offices"
}

// People keep links to their cities, so this fails if a change would give them different ones.
test "Atlantis is the city that it has always been" {
  city = City("Atlantis")
  expect city.kinds
    == [:canal_house, :offices, :skyscraper, :cottage, :cathedral, :domed_hall, :apartments]
  shapes = city.parts.map(
    part => "{part.outline.name} {part.column} {part.top} {part.half_width} {part.height}"
  )
  expect fnv.hash_32(shapes.join(",")) == 3345113901
}

// Taking the part apart means that a new field doesn't compile until it's been thought about here.
fn spelled_out(take part: Part) -> Text {
  Part { outline, column, top, half_width, height, material, facade, tint } = take part
  "{outline.name} {column} {top} {half_width} {height} {material.name} {facade.name} {tint}"
}

test "a thousand names give the cities that they always have, with every kind of building" {
  cities = List.filled_by(1000, n => City("Town {n}"))
  (kinds, parts) = (cities.flat_map(city => city.kinds), cities.flat_map(city => city.parts))
  expect Kind.all.all(kind => kinds.has(kind))
  expect Outline.all.all(outline => parts.any(part => part.outline == outline))
  expect Material.all.all(material => parts.any(part => part.material == material))
  expect Facade.all.all(facade => parts.any(part => part.facade == facade))

  expect fnv.hash_32(kinds.map(kind => kind.name).join(",")) == 3247702407
  expect fnv.hash_32(parts.map(part => spelled_out(part)).join(",")) == 1630685468
}

// A name's key comes from Unicode's tables, so a new version of Stet could change one of these.
test name_key {
  "Grandma's House" => "grandma's house"
  " New\tYork "     => "new york"
  "TROMSØ"          => "tromsø"
  "Que\u{301}bec"   => "qu\u{e9}bec"
  "Straße"          => "strasse"
  "İstanbul"        => "istanbul"
  "\u{149} Dorp"    => "\u{2bc}n dorp"
  "Ρόδος"           => "ρόδοσ"
  "МОСКВА"          => "москва"
  "서울"            => "서울"
  "東京\u{3000}☃"   => "東京 ☃"
  "New\u{a0}York"   => "new york"
}

// These are FNV-1a hashes, worked out apart from this code.
test "a city's seed comes from every byte of its name's key" {
  expect City("Québec").seed == 1907184115
  expect City("Llanfairpwllgwyngyllgogerychwyrndrobwllllantysiliogogogoch").seed == 2639234573
}
