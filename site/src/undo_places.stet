// Remembers where Undo puts a removed globe. Its place is the order that the names stood in when it
// went, from which `Collection.put_back` tells which globes were ahead of it. Two things would
// spoil that order. Globes that went earlier may come back first, so they stay in it. Its neighbors
// may be renamed, in any tab, so each rename is noted and then applied to it.
import ./collection { Collection }
import ./names { is_same_city }

// What one tab has seen. `last_order` is that of its last removal, with every rename since applied.
pub type History { last_order: List<Text>, renames: List<Rename> }

// `order` has this name in it, and dates from when there had been `renames_seen` renames.
pub type Place { pub readonly name: Text, order: List<Text>, renames_seen: Size }

data Rename { from: Text, to: Text }

pub fn History.new() -> History { History { last_order: [], renames: [] } }

// `before` is the collection that still had this name.
pub fn History.note_removal(edit self, name: Str, before: Collection) -> Place {
  var whole = copy before
  for earlier in @last_order {
    if not before.names.has(earlier) { whole.put_back(earlier, @last_order) }
  }

  @last_order = whole.names
  Place { name, order: @last_order, renames_seen: @renames.size }
}

// This is given every change to the shelf, and picks out the renames.
pub fn History.note_change(edit self, before: [Text], after: [Text]) {
  rename = Rename.between(before, after) else return
  @last_order = rename.applied_to(@last_order)
  @renames.push(rename)
}

// The order that a removed globe goes back to. It has its own name still, whichever globe has had
// that since.
pub fn History.order_for(self, place: Place) -> List<Text> {
  at = place.order.find(place.name) else panic("a removal's order has its name")
  var ahead: List<Text> = place.order[..at], behind: List<Text> = place.order[at + 1..]
  for rename in @renames[place.renames_seen..] {
    (ahead, behind) = (rename.applied_to(ahead), rename.applied_to(behind))
  }

  ahead + [place.name] + behind
}

// No other change leaves every name but one in its place.
fn Rename.between(before: [Text], after: [Text]) -> Rename? {
  if before.size != after.size { return none }
  place = try before.find_where(name => not after.has(name))
  if before[..place] != after[..place] or before[place + 1..] != after[place + 1..] { return none }
  Rename { from: before[place], to: after[place] }
}

// Brings an earlier order up to date. Any globe that had the new name then has been removed.
fn Rename.applied_to(self, order: [Text]) -> List<Text> {
  order
    .filter(name => is_same_city(name, @from) or not is_same_city(name, @to))
    .map(name => if is_same_city(name, @from) { Text(@to) } else { name })
}
