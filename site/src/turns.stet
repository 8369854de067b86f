// Lets work run one piece at a time: in this tab in the order that it was asked for, and among all
// the tabs by a lock.
import browser
import ./shelf_copy { shelf_key }

// A tab's write takes a few milliseconds to reach the others, so its turn lasts this much longer.
const handover = 50ms

type Turn = waiting | granted | refused

// Each turn is here, under its ticket, until its work is over.
var turns = Map<Int, Turn>()
var last_ticket = 0

pub live are_all_over = not hold_turn.running

// Returns what the work does, or none if the browser refuses the lock. Neither an action nor a
// lock's callback can return anything, so they only hold the turn, and the work is done here.
pub fn in_turn<Outcome>(work: fn() -> Outcome) -> Outcome? {
  @last_ticket += 1
  ticket = @last_ticket
  @turns[ticket] = :waiting
  _turn = on_exit(() => _ = @turns.swap_remove(ticket))
  hold_turn(ticket)
  await until @turns.get(ticket) != :waiting
  if @turns.get(ticket) == :refused { none } else { some(await work()) }
}

action hold_turn(ticket: Int) {
  queue if running

  // Only a secure page has locks, so any other can't wait for the other tabs.
  if not window.is_secure_context { return await grant(ticket) }
  _ = await navigator.locks.request(shelf_key, _ => {
    await grant(ticket)
    await sleep(handover)
  }) catch _ {
    answer(ticket, :refused)
    none
  }
}

fn grant(ticket: Int) {
  answer(ticket, :granted)
  await until not @turns.has(ticket)
}

// The ticket has gone if its caller was stopped while it waited.
fn answer(ticket: Int, turn: Turn) {
  if @turns.has(ticket) { @turns[ticket] = turn }
}
