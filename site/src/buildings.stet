// The kinds of building, and how each is piled up from parts.
import ./dice { Dice }
import ./grid { ground_row }
import ./part { Facade, Material, Outline, Part }

// The widths are measured from a building's middle.
pub table Kind | label: Str              | narrowest: Int | widest: Int {
  skyscraper   | "a skyscraper"          | 20             | 25
  needle       | "a needle tower"        | 16             | 19
  clock_tower  | "a clock tower"         | 15             | 17
  domed_hall   | "a domed hall"          | 30             | 35
  cathedral    | "an onion-domed church" | 19             | 22
  pagoda       | "a pagoda"              | 22             | 26
  offices      | "offices"               | 15             | 20
  apartments   | "apartments"            | 16             | 22
  canal_house  | "a canal house"         | 12             | 14
  cottage      | "a cottage"             | 14             | 17
  fir          | "a fir"                 | 9              | 11
}

// A building stays within its lot's width and height.
pub data Lot { column: Int, half_width: Int, height: Int }

type Pile { column: Int, tint: Int, top: Int = ground_row, parts: List<Part> = [] }

pub fn build(kind: Kind, lot: Lot, tint: Int, edit dice: Dice) -> List<Part> {
  var pile = Pile { column: lot.column, tint }
  match kind {
    :skyscraper => pile.add_skyscraper(lot, edit dice)
    :needle => pile.add_needle(lot)
    :clock_tower => pile.add_clock_tower(lot)
    :domed_hall => pile.add_domed_hall(lot, edit dice)
    :cathedral => pile.add_cathedral(lot, edit dice)
    :pagoda => pile.add_pagoda(lot)
    :offices => pile.add_offices(lot, edit dice)
    :apartments => pile.add_apartments(lot, edit dice)
    :canal_house => pile.add_canal_house(lot)
    :cottage => pile.add_cottage(lot)
    :fir => pile.add_fir(lot)
  }

  pile.parts
}

fn Pile.add(
  edit self,
  outline: Outline,
  half_width: Int,
  height: Int,
  material: Material,
  facade: Facade = :blank,
) {
  @top -= height
  @parts.push(Part {
    outline,
    column: @column,
    top: @top,
    half_width,
    height,
    material,
    facade,
    tint: @tint,
  })
}

// Adds walls, and a ledge that juts out over them. The width and the height include the ledge.
fn Pile.add_floors(edit self, half_width: Int, height: Int, facade: Facade) {
  @add(:block, half_width - 2, height - 3, :masonry, facade: facade)
  @add(:block, half_width, 3, :stone)
}

fn Pile.add_skyscraper(edit self, lot: Lot, edit dice: Dice) {
  facade = dice.pick([Facade.windows, Facade.ribbons])
  shaft = lot.height - 44
  podium = shaft * dice.between(30, 55) / 100
  @add_floors(lot.half_width, podium, :windows)
  @add_floors(lot.half_width - 6, shaft * 4 / 5 - podium, facade)
  @add_floors(lot.half_width - 11, shaft / 5, facade)
  @add(dice.pick([Outline.taper, Outline.dome]), lot.half_width - 15, 16, :copper)
  @add(:spire, 2, 28, :gold)
}

fn Pile.add_needle(edit self, lot: Lot) {
  @add_floors(lot.half_width, 34, :arches)
  @add(:taper, 7, lot.height - 102, :stone)

  // The shaft goes some way into the pod, so that they meet in more than a point.
  @top += 3
  @add(:ball, lot.half_width - 1, 30, :masonry, facade: :windows)
  @add(:block, 2, 12, :stone)
  @add(:block, 6, 2, :stone)
  @add(:spire, 2, 27, :gold)
}

fn Pile.add_clock_tower(edit self, lot: Lot) {
  @add_floors(lot.half_width - 2, min(lot.height - 92, 112), :arches)
  @add_floors(lot.half_width, 30, :clock)
  @add_floors(lot.half_width - 5, 20, :arches)
  @add(:spire, lot.half_width - 7, 42, :copper)
}

fn Pile.add_domed_hall(edit self, lot: Lot, edit dice: Dice) {
  dome = lot.half_width - 11
  @add_floors(lot.half_width, min(lot.height - 72, 64), :arches)
  @add_floors(dome + 2, 24, :arches)
  @add(:dome, dome, dome + 4, dice.pick([Material.copper, Material.gold]))
  @add(:block, 2, 6, :stone)
  @add(:spire, 3, 14, :gold)
}

fn Pile.add_cathedral(edit self, lot: Lot, edit dice: Dice) {
  walls = min(lot.height - 50, 155)
  @add_floors(lot.half_width, walls * 3 / 5, :arches)
  @add_floors(lot.half_width - 8, walls * 2 / 5, :arches)
  @add(:onion, lot.half_width - 3, 50, dice.pick([Material.gold, Material.copper]))
}

fn Pile.add_pagoda(edit self, lot: Lot) {
  @add(:block, lot.half_width - 5, 20, :stone)
  for storey in 0..min((lot.height - 44) / 25, 5) {
    half_width = lot.half_width - 2 * storey
    @add(:block, half_width * 55 / 100, 17, :masonry, facade: :arches)
    @add(:eaves, half_width, 8, :tile)
  }

  @add(:spire, 3, 24, :gold)
}

fn Pile.add_offices(edit self, lot: Lot, edit dice: Dice) {
  @add(:block, lot.half_width, lot.height - 16, :masonry, facade: :ribbons)
  @column += dice.between(-4, 4)
  @add(:block, lot.half_width - 8, 16, :masonry, facade: :windows)
}

fn Pile.add_apartments(edit self, lot: Lot, edit dice: Dice) {
  @add_floors(lot.half_width, min(lot.height - 16, 100), :windows)
  if dice.chance(50) {
    @add(:taper, lot.half_width - 2, 10, :tile)
  } else {
    @column += dice.between(-9, 9)
    @add_water_tank()
  }
}

fn Pile.add_water_tank(edit self) {
  @add(:block, 2, 4, :stone)
  @add(:block, 4, 8, :tile)
  @add(:gable, 6, 4, :tile)
}

fn Pile.add_canal_house(edit self, lot: Lot) {
  @add(:block, lot.half_width, min(lot.height - 15, 66), :masonry, facade: :windows)
  for step in 1..=3 { @add(:block, lot.half_width - step * 7 / 2, 5, :masonry) }
}

fn Pile.add_cottage(edit self, lot: Lot) {
  @add(:block, lot.half_width - 2, min(lot.height - 12, 46), :masonry, facade: :windows)
  @add(:gable, lot.half_width, 12, :tile)
}

fn Pile.add_fir(edit self, lot: Lot) {
  bough = min(lot.height, 56) / 3
  @add(:block, 1, bough, :tile)
  for tier in 0..4 {
    // Each tier of boughs starts halfway down the one before.
    @top += (bough + 1) / 2
    @add(:gable, lot.half_width - tier * 3 / 2, bough, :needles)
  }
}
