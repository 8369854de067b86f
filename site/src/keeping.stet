// Keeps the collection in the browser. The names are one short text, and each globe's snow is a
// file of its own, so that damage to one can't reach the others.
import browser
import json
import storage
import ./cabinet_file { Entry }
import ./collection { Collection, Rename, after_renames }
import ./keepsake { Keepsake }
import ./kept_snow { Kept, Sound, checked }
import ./messages { UndoOffer }
import ./names { engraved, is_same_city }
import ./offers
import ./rehousing { rehoused }
import ./shelf_copy { shelf_key }
import ./snow_files { Order, key_of, order_to_restore }

const file_name = "Snow globe cabinet.json"

// A tab's write takes a few milliseconds to reach the others, so its turn lasts this much longer.
const handover = 50ms

// This is only read. A slot goes on showing a change that it couldn't save, and saves it later.
live saved = storage.slot(shelf_key, Collection {})

pub fn has(name: Str) -> Bool { @saved.value.has(name) }
live names_on_shelf = @saved.value.on_shelf()
pub live spellings = @names_on_shelf.map(kept => engraved(kept))

// Until this is true, the shelf may be one that a crash has left out of date.
var is_open = false

task open_shelf {
  if await shelf_copy.is_newer() {
    carry_out(:catch_up)
    await until not carry_out.running
  }

  @is_open = true

  // Sweeping can wait until the page has been painted. Without locks, it might take another tab's
  // snow.
  await sleep(10s)
  if window.is_secure_context { carry_out(:sweep) }
}

pub fn take_down(name: Str) -> Kept<Sound> {
  await until @is_open
  if not has(name) { return :missing }
  await until not carry_out.running
  checked(await snow_files.read(key_of(name)), name)
}

// All that Undo needs. `order` is how the names stood, with this one among them, once the first
// `renames_seen` of the renames had been made.
pub type Removal { name: Text, snow: Kept<Text>, order: List<Text>, renames_seen: Size }

// How the names stood at this tab's last removal, counting those that it had removed before.
var order_before = List<Text>()

// Undo finds a globe's place by its neighbors' names, so it needs to know of any tab's renames.
var renames = List<Rename>()

task notice_renames {
  loop {
    before = copy @names_on_shelf
    await until @names_on_shelf != before
    rename = Rename.between(before, @names_on_shelf) else continue
    @order_before = rename.applied_to(@order_before)
    @renames.push(rename)
  }
}

pub type Errand =
  | keep(name: Text, snow: Text)
  | keep_snow(name: Text, snow: Text)
  | move(name: Text, places: Int)
  | rename(name: Text, new_name: Text)
  | remove(Text)
  | put_back(Removal)
  | forget(Text)
  | add(List<Entry>)
  | save
  | catch_up
  | sweep

// Changes are made one at a time, among all the tabs. Only a secure page has locks for that.
pub action carry_out(errand: Errand) {
  queue if running

  if not window.is_secure_context { return await make_change(errand) }
  _ = await navigator.locks.request(shelf_key, _ => {
    await make_change(errand)
    await sleep(handover)
  }) catch _ {
    if errand is not :sweep { messages.no_room("change your shelf") }
    none
  }
}

fn make_change(errand: Errand) {
  await shelf_copy.restore_if_newer()
  @saved.read_again()
  match errand {
    :keep(name, snow) => await keep(name, snow)
    :keep_snow(name, snow) => await keep_snow(name, snow)
    :move(name, places) => {
      if not change_shelf(it => it.move(name, places)) { messages.no_room("move {name}") }
    }
    :rename(name, new_name) => @rename_refusal = await rename(name, new_name)
    :remove(name) => await remove(name)
    :put_back(removal) => await put_back(removal)
    :forget(name) => await forget(name)
    :add(globes) => await add(globes)
    :save => await save()
    :catch_up => {}
    :sweep => if shelf_copy.is_current and not @saved.is_unreadable { await sweep() }
  }
}

fn keep(name: Str, snow: Str) {
  if has(name) { return }
  is_kept = await bring_in([(key_of(name), :write(snow))], it => it.keep(name))
  if not is_kept { messages.no_room("keep {name}") }
}

fn keep_snow(name: Str, snow: Str) {
  if not has(name) {
    messages.gone_before_snow_was_kept(name)
  } else if await with_room(() => await snow_files.apply(key_of(name), :write(snow))) {
    messages.snow_kept(name)
  } else {
    messages.no_room("keep this snow")
  }
}

// `taken` has the other globe's spelling.
pub type Refusal = gone | taken(Text) | no_room | snow_unread

var rename_refusal: Refusal? = none

// Waits for its turn, and returns none if the globe was renamed.
pub fn ask_to_rename(name: Str, new_name: Str) -> Refusal? {
  // This stands if the turn never comes.
  @rename_refusal = :no_room
  carry_out(:rename(name, new_name))
  await until not carry_out.running
  @rename_refusal
}

// The snow is under both names when the list changes, so a rename happens whole or not at all.
fn rename(name: Str, new_name: Str) -> Refusal? {
  if not @saved.value.may_rename(name, new_name) {
    if not has(name) { return :gone }
    return :taken(engraved(@saved.value.spelling_of(new_name) else new_name))
  }

  if is_same_city(name, new_name) {
    is_respelled = await with_room(() => change_shelf(it => it.rename(name, new_name)))
    return if is_respelled { none } else { :no_room }
  }

  // Damaged snow isn't copied, since it might pass for sound in the new city.
  order: Order = match checked(await snow_files.read(key_of(name)), name) {
    :missing => :delete
    :unread => return :snow_unread
    :damaged => :write(cabinet_file.damaged_snow().text())
    :found(sound) => :write(keepsake.write(rehoused(sound.globe, new_name)))
  }

  is_renamed = await bring_in([(key_of(new_name), order)], it => it.rename(name, new_name))
  if not is_renamed { return :no_room }
  await forget(name)
  none
}

// The snow stays in the browser while Undo is on offer, so that Undo needs next to no room.
fn remove(shown: Str) {
  name = @saved.value.spelling_of(shown) else return
  snow = await snow_files.read(key_of(name))
  order = @saved.value.with_removed(@order_before)
  if not change_shelf(it => it.remove(name)) { return messages.no_room("remove {shown}") }
  @order_before = order
  removal = Removal { name, snow, order, renames_seen: @renames.size }
  offer_undo(removal, :first)
}

action offer_undo(removal: Removal, offer: UndoOffer) {
  overlap if running

  await offers.hold(key_of(removal.name), () => {
    if await messages.offer_undo(engraved(removal.name), offer) {
      carry_out(:put_back(removal))
      await until not carry_out.running
    }
  })

  carry_out(:forget(removal.name))
}

fn put_back(removal: Removal) {
  name = removal.name
  if has(name) { return messages.kept_again(engraved(name)) }
  order = after_renames(removal.order, name, @renames[removal.renames_seen..])
  file = (key_of(name), order_to_restore(removal.snow))
  if await bring_in([file], it => it.put_back(name, order)) { return }
  offer_undo(removal, :after_no_room)
}

fn forget(name: Str) { await drop_unowned([key_of(name)]) }

fn save() {
  var globes = List<Entry>()
  for name in copy @spellings {
    snow: json.RawJson? = match checked(await snow_files.read(key_of(name)), name) {
      :missing => none
      :damaged => cabinet_file.damaged_snow()
      :unread => return messages.cabinet_not_saved(name)
      :found(sound) => cabinet_file.as_snow(sound.text)
    }

    globes.push(Entry { name, snow })
  }

  Files.download(File([cabinet_file.write(globes)], file_name, type: "application/json"))
  messages.snow_damaged(
    globes.filter(it => it.snow == cabinet_file.damaged_snow()).map(it => it.name)
  )
}

// Checking the snow is the slow part, so that's done before other changes are held up.
pub action add_from(file: File) {
  queue if running

  bytes = await Files.read_bytes(file) else return messages.file_unread()
  var globes = cabinet_file.read(bytes) else return messages.not_a_cabinet()
  for edit entry in globes {
    entry.name = engraved(entry.name)
    snow = entry.snow else continue
    entry.snow = match keepsake.read(snow.text(), entry.name) {
      some(globe) => json.encode_raw(Keepsake.of(globe))
      none => cabinet_file.damaged_snow()
    }

    await sleep(1ms)
  }

  carry_out(:add(globes))

  // Its button looks busy for as long as this is running.
  await until not carry_out.running
}

// The names go on the shelf all at once, after their snow, so a file is added whole or not at all.
fn add(offered: [Entry]) {
  var after = copy @saved.value
  after.add_last(offered.map(it => it.name))
  names = after.names[@saved.value.names.size..]
  fresh = names.filter_map(name => offered.first_where(it => it.name == name))
  files = fresh.map(entry => {
    order: Order = if entry.snow is some(raw) { :write(raw.text()) } else { :delete }
    (key_of(entry.name), order)
  })

  is_added = names.is_empty() or await bring_in(files, it => it.add_last(names))
  if not is_added { return messages.no_room("add that file's globes") }
  messages.globes_added(fresh.size, offered.size - fresh.size)
  messages.snow_damaged(
    fresh.filter(it => it.snow == cabinet_file.damaged_snow()).map(it => it.name)
  )
}

// Returns false if there's no room. A damaged shelf is set aside, as a slot's would be.
fn change_shelf(change: fn(edit Collection)) -> Bool {
  @saved.read_again()
  if @saved.is_unreadable
      and not Storage.set(:local, "{shelf_key}.unread", Storage.get(:local, shelf_key)) {
    return false
  }

  var changed = copy @saved.value
  change(edit changed)
  is_saved = Storage.set(:local, shelf_key, json.encode(changed))
  @saved.read_again()
  is_saved
}

// A snow file's key, and what's to be done to it.
type SnowFile = (Text, Order)

// Puts names on the shelf, after their snow, so that none is ever there without it. Returns false
// if there's no room. Snow that Undo is offering under one of those names must outlast a refusal,
// so it's replaced last, and is deleted only once the change has been made.
fn bring_in(files: [SnowFile], change: fn(edit Collection)) -> Bool {
  on_offer = await offers.held()
  var writes = files.filter(((key, _)) => not on_offer.has(key))
  var if_made = List<SnowFile>(), if_refused = List<SnowFile>()
  for (key, snow) in files.filter(((key, _)) => on_offer.has(key)) {
    offered = order_to_restore(await snow_files.read(key))
    if snow == offered { continue }
    if snow is :delete {
      if_made.push((key, snow))
    } else {
      writes.push((key, snow))
      if_refused.push((key, offered))
    }
  }

  is_made = await with_room(() => await write_unowned(writes) and change_shelf(change))
  _ = await write_unowned(if is_made { if_made } else { if_refused })
  is_made
}

// No kept globe owns these files, but a crash could still bring back one that did.
fn write_unowned(files: [SnowFile]) -> Bool {
  if not files.is_empty() { await shelf_copy.make() }
  for (key, snow) in files {
    if not await snow_files.apply(key, snow) { return false }
  }

  true
}

// A write that fails gets one more try, after the snow that's been left behind has gone.
fn with_room(write: fn() -> Bool) -> Bool {
  for _ in 0..2 {
    if await write() { return true }
    await sweep()
  }

  false
}

// Snow is left behind by a change that's cut short, or by a tab that closes while it offers Undo.
fn sweep() { await drop_unowned(await snow_files.all_keys()) }

// Deletes these files, except any that a kept globe owns or that Undo is offering to bring back.
fn drop_unowned(keys: [Text]) {
  on_offer = await offers.held()
  owned = Set.of(@saved.value.names.map(name => key_of(name)))
  unowned = keys.filter(key => not owned.has(key) and not on_offer.has(key))
  _ = await write_unowned(unowned.map(key => (key, Order.delete)))
}
