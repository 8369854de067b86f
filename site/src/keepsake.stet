// A globe's snow and tilt at one moment, in the form that the browser and a file hold.
import json { Json }
import ./city { City }
import ./flake { Flake, Rest }
import ./globe { Globe }
import ./grid { Cell, Coordinate, Side }
import ./vector { Vector }

// A flake's column, row and weight, and its place in `rests` if it has settled.
pub type KeptFlake = (Coordinate, Coordinate, F64, Int?)

// Flakes that settled at one tilt share a rest, which makes a keepsake less than half the size.
pub data Keepsake { tilt: F64, rests: List<KeptRest>, flakes: List<KeptFlake> }
pub Keepsake is Json { is_saved = true }

pub data KeptRest { bed: Side, down: (F64, F64) }
pub KeptRest is Json

pub fn Keepsake.of(globe: Globe) -> Keepsake {
  claim result.records(globe)

  var rests = List<KeptRest>(), flakes = List<KeptFlake>()
  for flake in globe.snow.flakes {
    var place: Int? = none
    if flake.rest is some(rest) {
      place = find_or_add(edit rests, KeptRest { bed: rest.bed, down: (rest.down.x, rest.down.y) })
    }

    flakes.push((flake.cell.column, flake.cell.row, flake.weight, place))
  }

  Keepsake { tilt: globe.tilt, rests, flakes }
}

fn find_or_add(edit rests: List<KeptRest>, rest: KeptRest) -> Int {
  if rests.find(rest) is some(place) { return place }
  rests.push(rest)
  rests.size - 1
}

// The globe as it was kept, or none if this snow breaks a rule in that name's city.
pub fn Keepsake.globe(self, name: Str) -> Globe? {
  claim if result is some(globe) { identical(globe.city, City(name)) and @records(globe) }

  var flakes = List<Flake>()
  for (column, row, weight, place) in @flakes {
    var flake = Flake { cell: Cell { column, row }, weight }
    if place is some(at) {
      rest = try @rests.get(at)
      flake.rest = Rest { bed: rest.bed, down: Vector { x: rest.down.0, y: rest.down.1 } }
    }

    flakes.push(flake)
  }

  Globe.of(name, flakes, @tilt)
}

// It has this globe's tilt, and each flake's cell, weight and way of lying.
spec fn Keepsake.records(self, globe: Globe) -> Bool {
  identical(@tilt, globe.tilt)
    and @flakes.size == globe.snow.flakes.size
    and every id in 0..@flakes.size { records_flake(@flakes[id], @rests, globe.snow.flakes[id]) }
}

spec fn records_flake(kept: KeptFlake, rests: [KeptRest], flake: Flake) -> Bool {
  (column, row, weight, place) = kept
  if flake.cell != Cell { column, row } or not identical(flake.weight, weight) { return false }
  at = place else return flake.rest is none
  rest = flake.rest else return false
  0 <= at < rests.size
    and rests[at].bed == rest.bed
    and is_same(rests[at].down.0, rest.down.x)
    and is_same(rests[at].down.1, rest.down.y)
}

// A zero may change its sign.
spec fn is_same(first: F64, second: F64) -> Bool { first == second or identical(first, second) }

// A keepsake records the globe that it was made of, and also the one that it gives back.
pub proof fn snow_comes_back_as_it_was_kept(keepsake: Keepsake, kept: Globe, back: Globe) {
  require keepsake.records(kept) and keepsake.records(back)
  claim identical(back.tilt, kept.tilt)
  claim every id in 0..4000 {
    (before, after) = (kept.snow.flakes[id], back.snow.flakes[id])
    after.cell == before.cell
      and identical(after.weight, before.weight)
      and (after.rest is none) == (before.rest is none)
      and if (before.rest, after.rest) is (some(was), some(now)) {
        now.bed == was.bed and is_same(now.down.x, was.down.x) and is_same(now.down.y, was.down.y)
      }
  }
}

pub fn write(globe: Globe) -> Text { json.encode(Keepsake.of(globe)) }

// This is none if the snow is damaged in any way.
pub fn read(snow: Str, name: Str) -> Globe? {
  claim if result is some(globe) { identical(globe.city, City(name)) }

  (try json.try_decode<Keepsake>(snow)).globe(name)
}
