// Makes a change's writes in the order that keeps snow safe. Only an errand may call these.
//
// The names and the snow are stored apart, so no one write can change both. A tab may close or run
// out of room between any two writes, and a killed browser keeps its files but may lose the last
// minute of its names. So the writes always go in this order.
//
// 1. The shelf is copied to a file, before any snow that no kept globe owns is written or deleted.
//    Otherwise a crash could bring back a name that did own it. A full browser goes without the
//    copy, since it has to be able to make room.
// 2. The arriving globes' snow is written, so that no name is ever on the shelf without its snow.
// 3. The names change, in a single write, so the change happens whole or not at all.
// 4. Snow is deleted, once its name has left the shelf and no tab offers Undo for it.
//
// An arriving globe may have the name of one that Undo is offering, whose snow has to outlast a
// refusal. That file is the last to be written in step 2, and is put back if the change is refused.
// If the new globe has no snow, the file isn't deleted until after step 3.
import ./collection { Collection }
import ./kept_names
import ./offers
import ./shelf_copy
import ./snow_files { Order, key_of, order_to_restore }

// A name that's coming to the shelf, and what's to be done to its snow's file.
pub data Arrival { name: Text, order: Order }

type When = before_names | after_names | if_refused
data Write { key: Text, order: Order, when: When }

// `change` puts the arrivals' names on the shelf. Returns false if there's no room.
pub fn bring_in(arrivals: [Arrival], change: fn(edit Collection)) -> Bool {
  writes = await plan(arrivals)
  is_made = await with_room(() => {
    await write_unowned(writes, :before_names) and kept_names.change(change)
  })

  _ = await write_unowned(writes, if is_made { :after_names } else { :if_refused })
  is_made
}

fn plan(arrivals: [Arrival]) -> List<Write> {
  on_offer = await offers.held()
  wanted = arrivals.map(it => Write { key: key_of(it.name), order: it.order, when: :before_names })
  var writes = wanted.filter(write => not on_offer.has(write.key))
  for write in wanted.filter(write => on_offer.has(write.key)) {
    writes += sparing_undo(write, order_to_restore(await snow_files.read(write.key)))
  }

  writes
}

// What stands in for a write to a file that Undo is offering. `restore` would put that file back.
fn sparing_undo(write: Write, restore: Order) -> List<Write> {
  if write.order == restore { return [] }
  if write.order is :delete { return [Write { ..write, when: :after_names }] }
  [write, Write { key: write.key, order: restore, when: :if_refused }]
}

// A kept globe's own file needs none of those steps. Returns false if there's no room.
pub fn replace_snow(name: Str, snow: Str) -> Bool {
  await with_room(() => await snow_files.apply(key_of(name), :write(snow)))
}

// A write that fails gets one more try, after the snow that's been left behind has gone.
pub fn with_room(write: fn() -> Bool) -> Bool {
  for _ in 0..2 {
    if await write() { return true }
    await sweep()
  }

  false
}

// Deletes the snow of a name that has left the shelf, unless it's back or is on offer.
pub fn forget(name: Str) { await delete_unowned([key_of(name)]) }

// Snow is left behind by a change that's cut short, or by a tab that closes while it offers Undo.
pub fn sweep() { await delete_unowned(await snow_files.all_keys()) }

fn delete_unowned(keys: [Text]) {
  on_offer = await offers.held()
  owned = Set.of(kept_names.list.names.map(name => key_of(name)))
  unowned = keys.filter(key => not owned.has(key) and not on_offer.has(key))
  writes = unowned.map(key => Write { key, order: :delete, when: :after_names })
  _ = await write_unowned(writes, :after_names)
}

// Makes those of the writes that are due now, after step 1. Returns false if there's no room.
fn write_unowned(writes: [Write], now: When) -> Bool {
  if writes.any(write => write.when == now) { await shelf_copy.make() }
  for write in writes {
    if write.when == now and not await snow_files.apply(write.key, write.order) { return false }
  }

  true
}

test "snow that Undo is offering is put back after a refusal, or is deleted only after the names" {
  for (wanted, expected) in [
    (Order.write("old"), List<(Order, When)>()),
    (:write("new"), [(:write("new"), :before_names), (:write("old"), :if_refused)]),
    (:delete, [(:delete, :after_names)]),
  ] {
    writes = sparing_undo(Write { key: "oslo", order: wanted, when: :before_names }, :write("old"))
    expect writes.map(write => (write.order, write.when)) == expected
  }
}
