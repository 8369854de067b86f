// Removes a globe, and offers to bring it back. Its snow stays in the browser for as long as the
// offer does, so that Undo needs next to no room.
import ./errands
import ./kept_names
import ./kept_snow { Kept }
import ./messages { UndoOffer }
import ./names { engraved }
import ./offers
import ./safekeeping { Arrival, bring_in }
import ./snow_files { key_of, order_to_restore }
import ./undo_places { History, Place }

// The snow is remembered too, since another globe may have this name and its file for a while.
data Removal { place: Place, snow: Kept<Text> }

var history = History()

task watch_the_shelf {
  loop {
    before = copy kept_names.on_shelf
    await until kept_names.on_shelf != before
    after = copy kept_names.on_shelf
    @history.note_change(before, after)
  }
}

pub action remove(spelling: Text) {
  overlap if running

  _ = await errands.carry_out(() => {
    name = kept_names.list.spelling_of(spelling) else return
    snow = await snow_files.read(key_of(name))
    before = copy kept_names.list
    if not kept_names.change(it => it.remove(name)) { return messages.no_room("remove {spelling}") }
    place = @history.note_removal(name, before)
    offer_undo(Removal { place, snow }, :first)
  })
}

action offer_undo(removal: Removal, offer: UndoOffer) {
  overlap if running

  name = removal.place.name
  await offers.hold(key_of(name), () => {
    if await messages.offer_undo(engraved(name), offer) {
      _ = await errands.carry_out(() => await put_back(removal))
    }
  })

  _ = await errands.carry_out(() => await safekeeping.forget(name))
}

fn put_back(removal: Removal) {
  name = removal.place.name
  if kept_names.has(name) { return messages.kept_again(engraved(name)) }
  order = @history.order_for(removal.place)
  arrival = Arrival { name, order: order_to_restore(removal.snow) }
  is_back = await bring_in([arrival], it => it.put_back(name, order))
  if not is_back { offer_undo(removal, :after_no_room) }
}
