// A globe's snow and tilt at one moment, in the form that the browser and a file hold.
import json { Json }
import ./city { City }
import ./flake { Flake, Rest }
import ./globe { Globe }
import ./grid { Cell, Coordinate, Side }
import ./vector { Vector }

// A flake's column, row and weight, and its place in `rests` if it has settled.
pub type KeptFlake = (Coordinate, Coordinate, F64, Int?)

// Flakes that settled at one tilt share a rest, which makes a keepsake less than half the size.
pub data Keepsake { tilt: F64, rests: List<KeptRest>, flakes: List<KeptFlake> }
pub Keepsake is Json { is_saved = true }

pub data KeptRest { bed: Side, down: (F64, F64) }
pub KeptRest is Json

pub fn Keepsake.of(globe: Globe) -> Keepsake {
  var rests = List<KeptRest>(), flakes = List<KeptFlake>()
  for flake in globe.snow.flakes {
    var place: Int? = none
    if flake.rest is some(rest) {
      place = find_or_add(edit rests, KeptRest { bed: rest.bed, down: (rest.down.x, rest.down.y) })
    }

    flakes.push((flake.cell.column, flake.cell.row, flake.weight, place))
  }

  Keepsake { tilt: globe.tilt, rests, flakes }
}

fn find_or_add(edit rests: List<KeptRest>, rest: KeptRest) -> Int {
  if rests.find(rest) is some(place) { return place }
  rests.push(rest)
  rests.size - 1
}

// The globe as it was kept, or none if this snow breaks a rule in that name's city.
pub fn Keepsake.globe(self, name: Str) -> Globe? {
  claim if result is some(globe) { identical(globe.city, City(name)) }

  var flakes = List<Flake>()
  for (column, row, weight, place) in @flakes {
    var flake = Flake { cell: Cell { column, row }, weight }
    if place is some(at) {
      rest = try @rests.get(at)
      flake.rest = Rest { bed: rest.bed, down: Vector { x: rest.down.0, y: rest.down.1 } }
    }

    flakes.push(flake)
  }

  Globe.of(name, flakes, @tilt)
}

pub fn write(globe: Globe) -> Text { json.encode(Keepsake.of(globe)) }

// This is none if the snow is damaged in any way.
pub fn read(snow: Str, name: Str) -> Globe? {
  claim if result is some(globe) { identical(globe.city, City(name)) }

  (try json.try_decode<Keepsake>(snow)).globe(name)
}
