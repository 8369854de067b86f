import ./flake { Rest }
import ./helpers { kept_parts }
import ./keepsake
import ./sessions { Session, is_in_crown, settled_globe }

// README.md's rule, worked the slow way. All that's in the water is left settled, and then flakes
// that can't lie where they are come loose until there are none.
fn still_settled(flakes: [Flake], terrain: Terrain) -> Map<Cell, Side> {
  var beds = Map<Cell, Side>()
  for flake in flakes {
    if flake.rest is some(rest) and terrain.is_water(flake.cell) { beds[flake.cell] = rest.bed }
  }

  loop {
    before = copy beds
    beds.retain((cell, bed) => {
      below = cell.next(bed)
      if terrain.is_water(below) {
        before.get(below) == bed
      } else {
        bed != :north or not below.is_in_glass()
      }
    })

    if beds.size == before.size { return beds }
  }
}

fn expect_least_disturbance(before: Globe, after: Globe) {
  terrain = after.snow.terrain
  settled = still_settled(before.snow.flakes, terrain)
  expect after.tilt == before.tilt
  for id, was in before.snow.flakes {
    now = after.snow.flakes[id]
    expect now.weight == was.weight
    expect (now.cell == was.cell) == terrain.is_water(was.cell)
    expect now.rest == if settled.has(was.cell) { was.rest } else { none }
  }
}

test "snow in the crown lies just as it did, in any city" {
  set_time_limit(120s)
  pargue = settled_globe("Pargue", degrees: 180.0)
  for name in ["Prague", "Oslo", "Kyoto", "Nowhere"] {
    moved = rehoused(pargue, name)
    expect moved.city == City(name) and moved.tilt == pargue.tilt
    expect kept_parts(moved) == kept_parts(pargue)
  }
}

test "only the flakes that can't stay are disturbed, and they come to rest and can be gathered" {
  set_time_limit(300s)
  degrees = each(0, 15, -40, 60, -90, 130)
  before = settled_globe("Town {degrees}", degrees: F64(degrees))
  for name in ["Oslo", "Prague", "Atlantis", "Village {degrees}"] {
    expect_least_disturbance(before, rehoused(before, name))
  }

  name = "Village {degrees}"
  after =
    keepsake.read(keepsake.write(rehoused(before, name)), name) else panic("it counted as damaged")
  stayed = after.snow.flakes.filter(flake => flake.is_settled())
  expect 0 < stayed.size < 4000

  var session = Session { globe: after }
  session.hold_at(after.tilt)
  expect session.settles()
  expect stayed.all(flake => session.globe.snow.flakes.has(flake))
  session.hold_at(180.0.to_radians())
  expect session.settles()
  expect session.globe.snow.flakes.all(is_in_crown)
}

// Each turn catches drifts that lie several ways, with others in the air.
test "snow that's kept in mid-fall can go to another city, and needn't change to stay in its own" {
  set_time_limit(300s)
  var session = Session { globe: settled_globe("Oslo") }
  for degrees in [50, 100, 180, 230, 300, 0] {
    session.hold_at(F64(degrees).to_radians())
    session.wait(60)
    globe = session.globe
    expect_least_disturbance(globe, rehoused(globe, "Town {degrees}"))
    expect kept_parts(rehoused(globe, "OSLO")) == kept_parts(globe)
  }
}

test "a drift holds on a new roof, but not in the air or under a ledge" {
  (bed, first_row) = each((Side.south, 365), (Side.north, 5))
  rest = Rest { bed, down: bed.vector() }
  pile = List.filled_by(6, n => Flake {
    cell: Cell { column: 240, row: Coordinate(first_row - n * bed.down) },
    weight: 0.5,
    rest,
  })

  // The slab goes through the third flake of the pile.
  slab = Part { outline: :block, column: 240, top: pile[2].cell.row, half_width: 9, height: 1 }
  snow = Snow.of(Terrain([]), pile) else panic("it's a sound pile")
  is_roof = bed == :south
  expect pile.map(flake => carried(flake, snow, Terrain([slab])).is_settled())
    == [true, true, false, is_roof, is_roof, is_roof]

  // The rest of the pile lay on the slab, which has gone.
  if is_roof {
    perched = Snow.of(Terrain([slab]), pile[3..]) else panic("it's on the slab")
    expect pile[3..].all(flake => {
      carried(flake, perched, Terrain([])) == Flake { ..flake, rest: none }
    })
  }
}

test "a flake in a building goes to the nearest water" {
  block = Part { outline: :block, column: 240, top: 300, half_width: 20, height: 66 }
  terrain = Terrain([block])
  for (from, to) in [
    ((240, 302), (240, 299)),
    ((225, 365), (219, 365)),
    ((259, 340), (261, 340)),
    ((260, 300), (260, 299)),
  ] {
    cell = nearest_water(Cell { column: Coordinate(from.0), row: Coordinate(from.1) }, terrain)
    expect (Int(cell.column), Int(cell.row)) == to
  }
}
