import ./grid { Cell }
import ./part { Part }

test "an empty globe has water between the glass and the ground" {
  terrain = Terrain([])
  expect terrain.surface(Cell { column: 240, row: 4 }) == :slick
  expect terrain.surface(Cell { column: 240, row: 5 }) == :water
  expect terrain.surface(Cell { column: 240, row: 365 }) == :water
  expect terrain.surface(Cell { column: 240, row: 366 }) == :firm
  expect terrain.surface(Cell { column: 60, row: 60 }) == :slick
}

test "a block takes up its own cells and no others" {
  terrain = Terrain([Part { outline: :block, column: 200, top: 300, half_width: 10, height: 20 }])
  for column in 180..220 {
    for row in 290..330 {
      is_inside = 190 <= column <= 210 and 300 <= row <= 319
      expect terrain.is_water(Cell { column, row }) == not is_inside
    }
  }
}

test "a dome is round and slick" {
  terrain = Terrain([Part { outline: :dome, column: 200, top: 300, half_width: 20, height: 20 }])
  expect terrain.surface(Cell { column: 200, row: 300 }) == :slick
  expect terrain.surface(Cell { column: 213, row: 306 }) == :slick
  expect terrain.surface(Cell { column: 216, row: 304 }) == :water
}
