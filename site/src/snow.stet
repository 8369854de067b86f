// Where all the flakes are. Only this file can move one, settle one or lift one, so the rules here
// hold whatever the physics in the other files asks for.
import ./flake { Flake, Rest, is_current_strong, is_tilt_strong }
import ./grid { Cell, Side, cell_count }
import ./rules { may_lift }
import ./terrain { Terrain, is_clear }
import ./vector { Vector }
import ./water { Water }

const nobody: i32 = -1

pub type Snow {
  pub readonly terrain: Terrain,
  pub readonly flakes: List<Flake>,
  // For each cell, the number of the flake that has settled in it. Drifting flakes pass each other.
  holders: List<i32>,
}
  // No flake is in a building, under the ground or outside the glass.
  claim every flake in @flakes { is_clear(flake.cell, @terrain.parts) }
  // `holders` agrees with `flakes`, and so no two settled flakes share a cell.
  claim @holders.size == cell_count
  claim every id in 0..@flakes.size {
    if @flakes[id].is_settled() { @holders[@flakes[id].cell.index()] == id }
  }
  claim every index in 0..cell_count {
    id = @holders[index]
    id == nobody
      or (0 <= id < @flakes.size and @flakes[id].is_settled() and @flakes[id].cell.index() == index)
  }
  // No settled flake hangs in the water.
  claim every flake in @flakes {
    if flake.rest is some(rest) { has_bed(@terrain, @flakes, @holders, flake.cell, rest.bed) }
  }

pub fn Snow.new(take terrain: Terrain) -> Snow {
  Snow { terrain, flakes: [], holders: List.filled(cell_count, nobody) }
}

// Snow with just these flakes, or none if they break one of its rules.
pub fn Snow.of(take terrain: Terrain, take flakes: List<Flake>) -> Snow? {
  claim if result is some(snow) {
    identical(snow.terrain, terrain) and identical(snow.flakes, flakes)
  }

  var holders = List.filled(cell_count, nobody)
  for id, flake in flakes {
    if not terrain.is_water(flake.cell) { return none }
    if not flake.is_settled() { continue }
    if holders[flake.cell.index()] != nobody { return none }
    holders[flake.cell.index()] = i32(id)
  }

  for flake in flakes {
    rest = flake.rest else continue
    if not has_bed(terrain, flakes, holders, flake.cell, rest.bed) { return none }
  }

  Snow { terrain, flakes, holders }
}

pub fn Snow.has_settled_flake(self, cell: Cell) -> Bool {
  claim result == any flake in @flakes { flake.cell == cell and flake.is_settled() }

  @holders[cell.index()] != nobody
}

// The side that the flake in a cell lies on, if one has settled there.
pub fn Snow.bed_at(self, cell: Cell) -> Side? {
  id = @holders[cell.index()]
  if id == nobody { none } else { @flakes[id].rest?.bed }
}

pub fn Snow.is_solid(self, cell: Cell) -> Bool {
  not @terrain.is_water(cell) or @has_settled_flake(cell)
}

pub fn Snow.is_covered(self, cell: Cell, bed: Side) -> Bool {
  @has_settled_flake(cell.next(bed.opposite()))
}

// Adds a drifting flake, if its cell is in the water.
pub fn Snow.add(edit self, cell: Cell, weight: F64) {
  if @terrain.is_water(cell) { @flakes.push(Flake { cell, weight }) }
}

// Moves a drifting flake, unless that would take it out of the water.
pub fn Snow.move(edit self, id: Size, moved: Flake) {
  require id < @flakes.size
  claim keeps_settled_flakes(old self, self)

  if @flakes[id].is_settled() or moved.is_settled() { return }
  if @terrain.is_water(moved.cell) { @flakes[id] = moved }
}

// Settles a drifting flake where it is, if there's something to lie on. It can't slip in under a
// settled flake, or each of the two might cover the other, and neither would ever lift.
pub fn Snow.settle(edit self, id: Size, rest: Rest) {
  require id < @flakes.size
  claim keeps_settled_flakes(old self, self)

  cell = @flakes[id].cell
  if @flakes[id].is_settled() or @has_settled_flake(cell) or @is_covered(cell, rest.bed) { return }
  if not has_bed(@terrain, @flakes, @holders, cell, rest.bed) { return }
  @holders[cell.index()] = i32(id)
  @flakes[id] = Flake { cell, weight: @flakes[id].weight, rest }
}

// Lifts the top layer of snow, wherever the current or the tilt is strong enough.
pub fn Snow.lift(edit self, water: Water, down: Vector) {
  claim @flakes.size == old @flakes.size and identical(@terrain, old @terrain)
  claim every id in 0..@flakes.size {
    identical(@flakes[id], after_lift(old self, id, water, down))
  }

  spec before = self
  loose = @flakes.map(flake => @is_loose(flake, water, down))
  for id, is_loose in loose {
    invariant @flakes.size == before.flakes.size
    invariant every other in 0..@flakes.size {
      identical(
        @flakes[other],
        if other < id { after_lift(before, other, water, down) } else { before.flakes[other] },
      )
    }

    if not is_loose { continue }
    @holders[@flakes[id].cell.index()] = nobody
    @flakes[id].rest = none
  }
}

fn Snow.is_loose(self, flake: Flake, water: Water, down: Vector) -> Bool {
  rest = flake.rest else return false
  not @is_covered(flake.cell, rest.bed)
    and (is_tilt_strong(rest, down) or is_current_strong(flake, rest.bed, water))
}

// A flake can lie on a wall, or on a settled flake that lies the same way.
fn has_bed(terrain: Terrain, flakes: [Flake], holders: [i32], cell: Cell, bed: Side) -> Bool {
  below = cell.next(bed)
  id = holders[below.index()]
  not terrain.is_water(below) or (id != nobody and flakes[id].rest?.bed == bed)
}

spec fn after_lift(snow: Snow, id: Int, water: Water, down: Vector) -> Flake {
  require 0 <= id < snow.flakes.size

  flake = snow.flakes[id]
  if may_lift(flake, snow.flakes, water, down) { Flake { ..flake, rest: none } } else { flake }
}

// The city and the number of flakes are the same, and so is each flake that was settled.
pub spec fn keeps_settled_flakes(before: Snow, after: Snow) -> Bool {
  identical(after.terrain, before.terrain)
    and after.flakes.size == before.flakes.size
    and every id in 0..before.flakes.size {
      if before.flakes[id].is_settled() { identical(after.flakes[id], before.flakes[id]) }
    }
}
