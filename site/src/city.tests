import ./grid { Cell }

test "capitals, spacing and the way an accent is typed don't change a city" {
  expect City("  são   PAULO ") == City("São Paulo")
  expect City("Sa\u{303}o Paulo") == City("São Paulo")
  expect City("Sao Paulo") != City("São Paulo")
}

test "three hundred names give three hundred skylines" {
  expect Set.of(List.filled_by(300, n => City("Town {n}").parts)).size == 300
}

test "any name gives a full skyline that fits in the glass" (name: Text) {
  city = City(name)
  expect city.kinds.size >= 5
  for part in city.parts {
    for column in [part.column - part.half_width - 10, part.column + part.half_width + 10] {
      expect Cell { column, row: part.top - 40 }.is_in_glass()
      expect Cell { column, row: part.top + part.height }.is_in_glass()
    }
  }
}

test "a description lists the buildings in order" {
  city = City { seed: 0, kinds: [:fir, :pagoda, :offices], parts: [] }
  expect city.description() == "a fir, a pagoda and offices"
}
