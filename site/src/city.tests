import fnv
import ./grid { Cell }

test "capitals, spacing and the way an accent is typed don't change a city" {
  expect City("  são   PAULO ") == City("São Paulo")
  expect City("Sa\u{303}o Paulo") == City("São Paulo")
  expect City("Sao Paulo") != City("São Paulo")
}

test "three hundred names give three hundred skylines" {
  expect Set.of(List.filled_by(300, n => City("Town {n}").parts)).size == 300
}

test "any name gives a full skyline that fits in the glass" (name: Text) {
  city = City(name)
  expect city.kinds.size >= 5
  for part in city.parts {
    for column in [part.column - part.half_width - 10, part.column + part.half_width + 10] {
      expect Cell { column, row: part.top - 40 }.is_in_glass()
      expect Cell { column, row: part.top + part.height }.is_in_glass()
    }
  }
}

test "a description lists the buildings in order" {
  city = City { seed: 0, kinds: [:fir, :pagoda, :offices], parts: [] }
  expect city.description() == "a fir, a pagoda and offices"
}

// People keep links to their cities, so this fails if a change would give them different ones.
test "Atlantis is the city that it has always been" {
  city = City("Atlantis")
  expect city.kinds
    == [:canal_house, :offices, :skyscraper, :cottage, :cathedral, :domed_hall, :apartments]
  shapes = city.parts.map(
    part => "{part.outline.name} {part.column} {part.top} {part.half_width} {part.height}"
  )
  expect fnv.hash_32(shapes.join(",")) == 3345113901
}
