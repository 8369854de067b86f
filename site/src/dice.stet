// Seeded random numbers, by the Mulberry32 algorithm. Stet's own generator works in 64 bits, which
// is slow in JavaScript. Changing this would change the city that every name gives.
pub type Dice { state: u32 }

pub fn Dice.new(seed: u32) -> Dice { Dice { state: seed } }

pub fn Dice.roll(edit self) -> u32 {
  @state = @state +% 0x6d2b_79f5
  first = (@state ^ (@state >> 15)) *% (@state | 1)
  second = first ^ (first +% ((first ^ (first >> 7)) *% (first | 61)))
  second ^ (second >> 14)
}

// Both ends are possible.
pub fn Dice.between(edit self, low: Int, high: Int) -> Int {
  require low <= high
  claim low <= result <= high

  low + Int(@roll()) % (high - low + 1)
}

pub fn Dice.amount(edit self, low: F64, high: F64) -> F64 {
  low + (high - low) * F64(@roll()) / 4_294_967_296.0
}

pub fn Dice.chance(edit self, percent: Int) -> Bool { @between(1, 100) <= percent }

pub fn Dice.pick<T: Copy>(edit self, choices: [T]) -> T { choices[@between(0, choices.size - 1)] }

test "the rolls are Mulberry32's" {
  var dice = Dice(1)
  expect [dice.roll(), dice.roll(), dice.roll()] == [2_693_262_067, 11_749_833, 2_265_367_787]
}
