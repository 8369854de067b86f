import ./dice { Dice }
import ./grid { ground_row }

test "a building stays on its lot, and no part of it floats" (kind: Kind, seed: u32) {
  var dice = Dice(seed)
  half_width = dice.between(kind.narrowest, kind.widest)
  lot = Lot { column: 200, half_width, height: dice.between(130, 280) }
  var highest = ground_row
  for part in build(kind, lot, 0, edit dice) {
    expect part.half_width > 0 and part.height > 0
    expect (part.column - 200).abs() + part.half_width <= half_width
    expect part.top >= ground_row - lot.height
    expect highest <= part.top + part.height <= ground_row
    highest = min(highest, part.top)
  }

  expect highest < ground_row - 40
}
