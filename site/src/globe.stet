// A whole globe, with its city, its water and its snow.
import ./city { City }
import ./dice { Dice }
import ./drift { drift }
import ./flake { Flake, Pull }
import ./grid { Cell, Side }
import ./rules { may_become, may_lift }
import ./slopes { is_safe_to_settle }
import ./snow { Snow, keeps_settled_flakes }
import ./terrain { Terrain, is_clear }
import ./vector { Vector }
import ./water { Water }

pub const flake_count = 4000

// A new globe has just been put down, so some of its snow has landed and its water is still
// turning.
const landed_at_first = 1700
const first_swirl = 0.7

// Below this many radians a second, a turn is as good as over.
const slowest_turn = 0.01

// This many radians would take years of twisting. Far beyond it, a turn would be lost in rounding.
const furthest_tilt = 1e9

// How the globe is being held, as seen from the room. `spin` is in radians a second, and `jolt` is
// its acceleration.
pub data Motion { angle: F64 = 0.0, spin: F64 = 0.0, jolt: Vector = Vector {} }

pub type Globe {
  pub readonly city: City,
  pub readonly water: Water,
  pub readonly snow: Snow,
  // The angle that the snow last felt.
  pub readonly tilt: F64,
  spin: F64,
  dice: Dice,
}
  claim @snow.flakes.size == flake_count
  claim every flake in @snow.flakes { 0.0 <= flake.weight <= 1.0 }
  claim @snow.terrain.parts == @city.parts
  // Whatever is done to a globe, it keeps its city, and no flake is swapped or goes through a wall.
  claim every method {
    identical(@city, old @city) and every id in 0..flake_count {
      may_become((old @snow).flakes[id], @snow.flakes[id], @city.parts)
    }
  }

pub proof fn snow_stays_in_the_water(globe: Globe) {
  claim globe.snow.flakes.size == 4000
  claim every flake in globe.snow.flakes {
    (across, down) = (flake.cell.column - 240, flake.cell.row - 240)
    across * across + down * down < 236 * 236 and flake.cell.row < 366
  }

  claim every flake in globe.snow.flakes {
    every part in globe.city.parts { not part.covers(flake.cell) }
  }
}

// The flake below has to lie the same way, or two could hold each other up.
pub proof fn no_drift_hangs_in_the_water(globe: Globe) {
  claim every flake in globe.snow.flakes {
    if flake.rest is some(rest) {
      below = flake.cell.next(rest.bed)
      not is_clear(below, globe.city.parts)
        or any other in globe.snow.flakes { other.rest?.bed == rest.bed and other.cell == below }
    }
  }
}

pub proof fn no_two_flakes_settle_in_one_cell(globe: Globe) {
  claim every later in 0..flake_count {
    every earlier in 0..later {
      (first, second) = (globe.snow.flakes[earlier], globe.snow.flakes[later])
      first.rest is none or second.rest is none or first.cell != second.cell
    }
  }
}

pub fn Globe.new(name: Str) -> Globe {
  claim identical(result.city, City(name))

  city = City(name)
  var dice = Dice(city.seed), snow = Snow(Terrain(city.parts))
  while snow.flakes.size < flake_count {
    invariant snow.flakes.size <= flake_count and snow.terrain.parts == city.parts
    invariant every flake in snow.flakes { 0.0 <= flake.weight <= 1.0 }

    cell = Cell { column: dice.between(0, grid.width - 1), row: dice.between(0, grid.ground_row) }
    start = if snow.flakes.size < landed_at_first { landing_below(cell, snow) } else { cell }
    snow.add(start, dice.amount(0.0, 1.0))
  }

  Globe { city, water: Water(snow.terrain), snow, tilt: 0.0, spin: first_swirl, dice }
}

// A globe with just these flakes in still water, or none if no globe of that name could have them.
pub fn Globe.of(name: Str, take flakes: List<Flake>, tilt: F64) -> Globe? {
  claim if result is some(globe) {
    identical(globe.city, City(name))
      and identical(globe.snow.flakes, flakes)
      and identical(globe.tilt, tilt)
  }

  if flakes.size != flake_count or not (tilt.abs() <= furthest_tilt) { return none }
  if not flakes.all(flake => 0.0 <= flake.weight <= 1.0) { return none }
  city = City(name)
  snow = try Snow.of(Terrain(city.parts), flakes)
  if not snow.flakes.all(flake => could_have_settled(flake, snow)) { return none }
  Globe { city, water: Water(snow.terrain), snow, tilt, spin: 0.0, dice: Dice(city.seed) }
}

// A flake that lay any other way might never lift, however the globe was turned.
fn could_have_settled(flake: Flake, snow: Snow) -> Bool {
  rest = flake.rest else return true
  rest.down.length().is_near(1.0, 1e-9)
    and Side.nearest(rest.down) == rest.bed
    and is_safe_to_settle(snow, flake.cell, rest.bed, Pull { down: rest.down })
}

pub fn Globe.is_calm(self) -> Bool {
  @snow.flakes.all(flake => flake.is_settled()) and @water.is_calm()
}

// Moves everything on by a moment, which should be no more than about a fiftieth of a second.
pub fn Globe.advance(edit self, motion: Motion, seconds: F64) {
  // A settled flake is left exactly as it was, unless it may lift.
  claim every id in 0..flake_count {
    flake = (old @snow).flakes[id]
    if flake.rest is not none
        and not may_lift(flake, (old @snow).flakes, @water, motion.pull().down) {
      identical(@snow.flakes[id], flake)
    }
  }

  // Any other that's settled afterward has just landed, and its tilt will be measured from now.
  claim every id in 0..flake_count {
    flake = (old @snow).flakes[id]
    if flake.rest is none or may_lift(flake, (old @snow).flakes, @water, motion.pull().down) {
      if @snow.flakes[id].rest is some(rest) { identical(rest.down, motion.pull().down) }
    }
  }

  pull = motion.pull()
  @water.twist(motion.spin - @spin)
  (@tilt, @spin) = (motion.angle, motion.spin)
  @water.churn_up(motion.roughness() * seconds)
  slosh(edit @water, pull.jolt * seconds, edit @dice)
  @water.advance(seconds)
  @snow.lift(@water, pull.down)
  drift_all(edit @snow, @water, pull, seconds, edit @dice)
}

fn Motion.pull(self) -> Pull {
  Pull {
    down: Vector { y: 1.0 }.turned(-@angle),
    jolt: @jolt.turned(-@angle),
    is_turning: @spin.abs() > slowest_turn,
  }
}

// A slow turn or a gentle sway counts for almost nothing.
fn Motion.roughness(self) -> F64 { @jolt.length() / 5000.0 + @spin * @spin / 8.0 }

// A shove sends the middle of the water along with it. No hand shakes quite straight, so it also
// sets off smaller gusts, which the shove back doesn't undo.
fn slosh(edit water: Water, shove: Vector, edit dice: Dice) {
  if shove.length() < 0.5 { return }
  water.push(Vector { x: 240.0, y: 150.0 }, 170.0, shove * 0.4)
  for radius in [130.0, 80.0, 45.0] {
    place = Vector { x: dice.amount(40.0, 440.0), y: dice.amount(20.0, 300.0) }
    water.push(place, radius, shove.turned(dice.amount(-1.2, 1.2)))
  }
}

fn drift_all(edit snow: Snow, water: Water, pull: Pull, seconds: F64, edit dice: Dice) {
  claim keeps_settled_flakes(old snow, snow)
  claim every id in 0..snow.flakes.size {
    may_become((old snow).flakes[id], snow.flakes[id], snow.terrain.parts)
  }

  claim every id in 0..snow.flakes.size {
    if (old snow).flakes[id].rest is none and snow.flakes[id].rest is some(rest) {
      identical(rest.down, pull.down)
    }
  }

  spec before = snow
  for id in 0..snow.flakes.size {
    invariant every waiting in id..snow.flakes.size {
      identical(snow.flakes[waiting], before.flakes[waiting])
    }

    drift(edit snow, id, water, pull, seconds, edit dice)
  }
}

fn landing_below(start: Cell, snow: Snow) -> Cell {
  var cell = start
  while not snow.is_solid(cell.next(:south)) { cell = cell.next(:south) }
  cell
}
