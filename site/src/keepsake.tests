import math
import ./helpers { kept_parts }
import ./sessions { Session, settled_globe }
import ./terrain { Terrain }

// Prague, upside down. Its flakes are all adrift in the middle of the sky, but for one that lies in
// the crown and one on top of that.
fn sound_snow() -> Keepsake {
  var flakes = List<KeptFlake>()
  for id in 0..4000 {
    flakes.push((Coordinate(190 + id % 100), Coordinate(60 + id / 100), 0.5, none))
  }

  flakes[0] = (240, 6, 0.0, 0)
  flakes[1] = (240, 5, 1.0, 0)
  Keepsake { tilt: math.pi, rests: [KeptRest { bed: :north, down: (0.0, -1.0) }], flakes }
}

pub type Damage =
  | one_too_few
  | one_too_many
  | in_a_building
  | outside_the_glass
  | under_the_ground
  | lying_on_nothing
  | lying_on_a_drifting_flake
  | two_in_a_cell
  | too_heavy
  | too_light
  | weight_not_a_number
  | no_such_rest
  | gravity_too_strong
  | bed_too_steep
  | under_a_ledge
  | against_another_drift
  | tilt_not_a_number
  | tilt_too_large

// The cell just below something that overhangs in Prague.
fn under_a_ledge() -> Cell {
  terrain = Terrain(City("Prague").parts)
  for row in 150..366 {
    for column in 100..380 {
      cell = Cell { column, row }
      if terrain.is_water(cell) and not terrain.is_water(cell.next(:north)) { return cell }
    }
  }

  panic("Prague has a ledge")
}

// This is for Prague, upside down, with a settled flake first.
pub fn damaged(take snow: Keepsake, damage: Damage) -> Keepsake {
  var kept = snow
  part = City("Prague").parts[0]
  match damage {
    :one_too_few => _ = kept.flakes.remove(loosest(kept))
    :one_too_many => kept.flakes.push((240, 60, 0.5, none))
    :in_a_building => {
      move_loosest(edit kept, part.column, part.top + part.height / 2, none)
    }
    :outside_the_glass => move_loosest(edit kept, 240, 4, none)
    :under_the_ground => move_loosest(edit kept, 240, 366, none)
    :lying_on_nothing => move_loosest(edit kept, 240, 100, 0)
    :lying_on_a_drifting_flake => kept.flakes[1].3 = none
    :two_in_a_cell => move_loosest(edit kept, 240, 5, 0)
    :too_heavy => kept.flakes[0].2 = 1.001
    :too_light => kept.flakes[0].2 = -0.001
    :weight_not_a_number => kept.flakes[0].2 = F64.nan()
    :no_such_rest => kept.flakes[0].3 = kept.rests.size
    :gravity_too_strong => kept.rests[0].down = (0.0, -2.0)
    :bed_too_steep => kept.rests[0].down = (0.8, -0.6)
    :under_a_ledge => move_loosest(edit kept, under_a_ledge().column, under_a_ledge().row, 0)
    :against_another_drift => {
      // The glass is to the west of this cell, and to the north of the next.
      kept.rests.push(KeptRest { bed: :west, down: (-1.0, 0.0) })
      kept.flakes[2] = (219, 5, 0.5, 1)
      kept.flakes[3] = (220, 5, 0.5, 0)
    }
    :tilt_not_a_number => kept.tilt = F64.nan()
    :tilt_too_large => kept.tilt = 1e300
  }

  kept
}

// In an overturned globe, nothing lies on this flake, so moving it does no other damage.
fn loosest(kept: Keepsake) -> Int {
  lowest = kept.flakes.map(flake => flake.1).max()
  kept.flakes.find_where(flake => flake.1 == lowest) else panic("there are flakes")
}

fn move_loosest(edit kept: Keepsake, column: Int, row: Int, rest: Int?) {
  kept.flakes[loosest(kept)] = (Coordinate(column), Coordinate(row), 0.5, rest)
}

test "snow that breaks any one rule isn't used" {
  expect read(json.encode(sound_snow()), "Prague") is not none
  damage = Damage.all[each(0..Damage.all.size)]
  expect read(json.encode(damaged(sound_snow(), damage)), "Prague") is none
}

test "each of two flakes that can't lie side by side can lie there alone" {
  var kept = damaged(sound_snow(), :against_another_drift)
  kept.flakes[each(2, 3)].3 = none
  expect kept.globe("Prague") is not none
}

test "snow that's damaged in its form isn't used" {
  good = json.encode(sound_snow())
  expect read(good[..good.size / 2], "Prague") is none
  for (from, to) in [("[240,6,", "[481,6,"), ("[240,6,", "[240.5,6,"), ("north", "up")] {
    expect good.contains(from) and read(good.replace(from, to), "Prague") is none
  }

  expect ["", "null", "7", "\{}"].all(text => read(text, "Prague") is none)
}

test "snow is written in the form that README.md gives" {
  restored = sound_snow().globe("Prague") else panic("it's sound")
  expect write(restored).starts_with(
    `{"tilt":3.141592653589793,"rests":[{"bed":"north","down":[0,-1]}],`
      + `"flakes":[[240,6,0,0],[240,5,1,0],[192,60,0.5,null],`
  )
}

test "drifts belong to their own city, under any spelling of its name" {
  set_time_limit(120s)
  oslo = settled_globe("Oslo")
  expect read(write(oslo), "OSLO").map(kept_parts) == kept_parts(oslo)
  expect read(write(oslo), "Lima") is none
}

test "kept flakes sink through still water" {
  var session = Session { globe: sound_snow().globe("Prague") else panic("it's sound") }
  session.hold_at(math.pi)
  session.wait_seconds(1)
  expect session.globe.water.is_calm()

  // They began around row 79.5, and at their weight they sink 24 cells a second.
  expect session.globe.snow.flakes.sum(flake => Int(flake.cell.row)) / 4000 is 54..=60
}
