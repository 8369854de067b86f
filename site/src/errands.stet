// An errand is anything that changes the collection, or needs it to hold still. Each one has a turn
// to itself, and begins with the names up to date.
//
// To wait for an errand and learn its outcome, await `carry_out`. To start one and go on, call that
// from an action that says `overlap if running`, since the turns already keep them in order. An
// errand mustn't wait for another, which would be behind it.
import ./kept_names
import ./messages
import ./shelf_copy
import ./turns { in_turn }

// Returns what the errand does. If the browser refuses it a turn, this says so and returns none.
pub fn carry_out<Outcome>(errand: fn() -> Outcome) -> Outcome? {
  outcome = await carry_out_unasked(errand)
  if outcome is none { messages.turn_refused() }
  outcome
}

// This is for the page's own chores. Nobody asked for them, so a refusal isn't mentioned.
pub fn carry_out_unasked<Outcome>(errand: fn() -> Outcome) -> Outcome? {
  await in_turn(() => {
    await kept_names.catch_up()
    await errand()
  })
}

// The next errand would do this, but a page that opens after a crash needs the right names at once.
pub fn recover_from_crash() {
  if not await shelf_copy.is_newer() { return }
  if await in_turn(() => await kept_names.catch_up()) is none { messages.turn_refused() }
}
