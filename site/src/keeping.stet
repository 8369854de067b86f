// Keeps the collection in the browser. The names are one short text, and each globe's snow is a
// file of its own, so that damage to one can't reach the others.
import browser
import json
import ./cabinet_file { Entry }
import ./collection { Rename, after_renames }
import ./errands
import ./keepsake { Keepsake }
import ./kept_names
import ./kept_snow { Kept, Sound, checked }
import ./messages { UndoOffer }
import ./names { engraved, is_same_city }
import ./offers
import ./rehousing { rehoused }
import ./safekeeping { Arrival, bring_in }
import ./snow_files { Order, key_of, order_to_restore }
import ./turns

const file_name = "Snow globe cabinet.json"

// Until this is true, the shelf may be one that a crash has left out of date.
var is_open = false

task open_shelf {
  await errands.recover_from_crash()
  @is_open = true

  // Sweeping can wait until the page has been painted. Without locks, it might take another tab's
  // snow.
  await sleep(10s)
  if not window.is_secure_context { return }
  _ = await errands.carry_out_unasked(() => {
    if kept_names.is_complete() { await safekeeping.sweep() }
  })
}

pub fn take_down(name: Str) -> Kept<Sound> {
  await until @is_open
  if not kept_names.has(name) { return :missing }

  // An errand that's been asked for may be about to change this snow.
  await until turns.are_all_over
  checked(await snow_files.read(key_of(name)), name)
}

// All that Undo needs. `order` is how the names stood, with this one among them, once the first
// `renames_seen` of the renames had been made.
pub type Removal { name: Text, snow: Kept<Text>, order: List<Text>, renames_seen: Size }

// How the names stood at this tab's last removal, counting those that it had removed before.
var order_before = List<Text>()

// Undo finds a globe's place by its neighbors' names, so it needs to know of any tab's renames.
var renames = List<Rename>()

task notice_renames {
  loop {
    before = copy kept_names.on_shelf
    await until kept_names.on_shelf != before
    rename = Rename.between(before, kept_names.on_shelf) else continue
    @order_before = rename.applied_to(@order_before)
    @renames.push(rename)
  }
}

pub action keep(name: Text, snow: Text) {
  overlap if running

  _ = await errands.carry_out(() => {
    if kept_names.has(name) { return }
    is_kept = await bring_in([Arrival { name, order: :write(snow) }], it => it.keep(name))
    if not is_kept { messages.no_room("keep {name}") }
  })
}

pub action keep_snow(name: Text, snow: Text) {
  overlap if running

  _ = await errands.carry_out(() => {
    if not kept_names.has(name) {
      messages.gone_before_snow_was_kept(name)
    } else if await safekeeping.replace_snow(name, snow) {
      messages.snow_kept(name)
    } else {
      messages.no_room("keep this snow")
    }
  })
}

pub action move(name: Text, places: Int) {
  overlap if running

  _ = await errands.carry_out(() => {
    if not kept_names.change(it => it.move(name, places)) { messages.no_room("move {name}") }
  })
}

// `taken` has the other globe's spelling.
pub type Refusal = gone | taken(Text) | no_room | snow_unread

// Returns none if the globe was renamed.
pub fn rename(name: Str, new_name: Str) -> Refusal? {
  await errands.carry_out(() => await rename_now(name, new_name)) else some(:no_room)
}

fn rename_now(name: Str, new_name: Str) -> Refusal? {
  if not kept_names.list.may_rename(name, new_name) {
    if not kept_names.has(name) { return :gone }
    return :taken(engraved(kept_names.list.spelling_of(new_name) else new_name))
  }

  if is_same_city(name, new_name) {
    is_respelled =
      await safekeeping.with_room(() => kept_names.change(it => it.rename(name, new_name)))
    return if is_respelled { none } else { :no_room }
  }

  // Damaged snow isn't copied, since it might pass for sound in the new city.
  order: Order = match checked(await snow_files.read(key_of(name)), name) {
    :missing => :delete
    :unread => return :snow_unread
    :damaged => :write(cabinet_file.damaged_snow().text())
    :found(sound) => :write(keepsake.write(rehoused(sound.globe, new_name)))
  }

  is_renamed = await bring_in([Arrival { name: new_name, order }], it => it.rename(name, new_name))
  if not is_renamed { return :no_room }
  await safekeeping.forget(name)
  none
}

// The snow stays in the browser while Undo is on offer, so that Undo needs next to no room.
pub action remove(shown: Text) {
  overlap if running

  _ = await errands.carry_out(() => {
    name = kept_names.list.spelling_of(shown) else return
    snow = await snow_files.read(key_of(name))
    order = kept_names.list.with_removed(@order_before)
    if not kept_names.change(it => it.remove(name)) { return messages.no_room("remove {shown}") }
    @order_before = order
    removal = Removal { name, snow, order, renames_seen: @renames.size }
    offer_undo(removal, :first)
  })
}

action offer_undo(removal: Removal, offer: UndoOffer) {
  overlap if running

  await offers.hold(key_of(removal.name), () => {
    if await messages.offer_undo(engraved(removal.name), offer) {
      _ = await errands.carry_out(() => await put_back(removal))
    }
  })

  _ = await errands.carry_out(() => await safekeeping.forget(removal.name))
}

fn put_back(removal: Removal) {
  name = removal.name
  if kept_names.has(name) { return messages.kept_again(engraved(name)) }
  order = after_renames(removal.order, name, @renames[removal.renames_seen..])
  arrival = Arrival { name, order: order_to_restore(removal.snow) }
  if await bring_in([arrival], it => it.put_back(name, order)) { return }
  offer_undo(removal, :after_no_room)
}

pub action save() {
  overlap if running

  _ = await errands.carry_out(() => {
    var globes = List<Entry>()
    for name in copy kept_names.spellings {
      snow: json.RawJson? = match checked(await snow_files.read(key_of(name)), name) {
        :missing => none
        :damaged => cabinet_file.damaged_snow()
        :unread => return messages.cabinet_not_saved(name)
        :found(sound) => cabinet_file.as_snow(sound.text)
      }

      globes.push(Entry { name, snow })
    }

    Files.download(File([cabinet_file.write(globes)], file_name, type: "application/json"))
    messages.snow_damaged(
      globes.filter(it => it.snow == cabinet_file.damaged_snow()).map(it => it.name)
    )
  })
}

// Checking the snow is the slow part, so that's done before other changes are held up. The button
// looks busy for as long as this is running.
pub action add_from(file: File) {
  queue if running

  bytes = await Files.read_bytes(file) else return messages.file_unread()
  var globes = cabinet_file.read(bytes) else return messages.not_a_cabinet()
  for edit entry in globes {
    entry.name = engraved(entry.name)
    snow = entry.snow else continue
    entry.snow = match keepsake.read(snow.text(), entry.name) {
      some(globe) => json.encode_raw(Keepsake.of(globe))
      none => cabinet_file.damaged_snow()
    }

    // A large file takes seconds, and the page can only paint and answer while this waits.
    await sleep(1ms)
  }

  _ = await errands.carry_out(() => await add(globes))
}

fn add(offered: [Entry]) {
  var after = copy kept_names.list
  after.add_last(offered.map(it => it.name))
  names = after.names[kept_names.list.names.size..]
  fresh = names.filter_map(name => offered.first_where(it => it.name == name))
  arrivals = fresh.map(entry => Arrival {
    name: entry.name,
    order: if entry.snow is some(raw) { :write(raw.text()) } else { :delete },
  })

  is_added = names.is_empty() or await bring_in(arrivals, it => it.add_last(names))
  if not is_added { return messages.no_room("add that file's globes") }
  messages.globes_added(fresh.size, offered.size - fresh.size)
  messages.snow_damaged(
    fresh.filter(it => it.snow == cabinet_file.damaged_snow()).map(it => it.name)
  )
}
