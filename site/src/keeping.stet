// Keeps the collection in the browser. The names are one short text, and each globe's snow is a
// file of its own, so that damage to one can't reach the others.
import browser
import json
import storage
import ./cabinet_file { Entry }
import ./collection { Collection, Rename, after_renames }
import ./globe { Globe }
import ./keepsake { Keepsake }
import ./messages { UndoOffer }
import ./names { engraved, is_same_city, name_key }
import ./offers
import ./rehousing { rehoused }
import ./shelf_copy { shelf_key }

const snow_folder = "snow/"
const file_name = "Snow globe cabinet.json"

// A tab's write takes a few milliseconds to reach the others, so its turn lasts this much longer.
const handover = 50ms

// This is only read. A slot goes on showing a change that it couldn't save, and saves it later.
live saved = storage.slot(shelf_key, Collection {})

// This goes up whenever any globe's snow may have changed.
pub var edition = 0
live other_tabs = storage.watch(snow_folder, on.outside_change: @edition += 1)

pub fn has(name: Str) -> Bool { @saved.value.has(name) }
live names_on_shelf = @saved.value.on_shelf()
pub live spellings = @names_on_shelf.map(kept => engraved(kept))

// A globe from an old shelf has no snow. Snow that's out of reach may well be sound, since it's
// only that the browser won't read it just now.
pub type Stored = missing | not_text | out_of_reach | found(Text)
pub type Kept = nothing | damaged | out_of_reach | sound(Globe)

// Until this is true, the shelf may be one that a crash has left out of date.
var is_open = false

task open_shelf {
  if await shelf_copy.is_newer() {
    carry_out(:catch_up)
    await until not carry_out.running
  }

  @is_open = true

  // Sweeping can wait until the page has been painted. Without locks, it might take another tab's
  // snow.
  await sleep(10s)
  if window.is_secure_context { carry_out(:sweep) }
}

pub fn take_down(name: Str) -> Kept {
  await until @is_open
  if not has(name) { return :nothing }
  await until not carry_out.running
  (await read_snow(name)).open(name)
}

pub fn Stored.open(self, name: Str) -> Kept {
  match self {
    :missing => :nothing
    :not_text => :damaged
    :out_of_reach => :out_of_reach
    :found(snow) => if keepsake.read(snow, name) is some(globe) { :sound(globe) } else { :damaged }
  }
}

// All that Undo needs. `order` is how the names stood, with this one among them, once the first
// `renames_seen` of the renames had been made.
pub type Removal { name: Text, snow: Stored, order: List<Text>, renames_seen: Size }

// How the names stood at this tab's last removal, counting those that it had removed before.
var order_before = List<Text>()

// Undo finds a globe's place by its neighbors' names, so it needs to know of any tab's renames.
var renames = List<Rename>()

task notice_renames {
  loop {
    before = copy @names_on_shelf
    await until @names_on_shelf != before
    rename = Rename.between(before, @names_on_shelf) else continue
    @order_before = rename.applied_to(@order_before)
    @renames.push(rename)
  }
}

pub type Errand =
  | keep(name: Text, snow: Text)
  | keep_snow(name: Text, snow: Text)
  | move(name: Text, places: Int)
  | rename(name: Text, new_name: Text)
  | remove(Text)
  | put_back(Removal)
  | forget(Text)
  | add(List<Entry>)
  | save
  | catch_up
  | sweep

// Changes are made one at a time, among all the tabs. Only a secure page has locks for that.
pub action carry_out(errand: Errand) {
  queue if running

  if not window.is_secure_context { return await make_change(errand) }
  _ = await navigator.locks.request(shelf_key, _ => {
    await make_change(errand)
    await sleep(handover)
  }) catch _ {
    if errand is not :sweep { messages.no_room("change your shelf") }
    none
  }
}

fn make_change(errand: Errand) {
  await shelf_copy.restore_if_newer()
  @saved.read_again()
  match errand {
    :keep(name, snow) => await keep(name, snow)
    :keep_snow(name, snow) => await keep_snow(name, snow)
    :move(name, places) => {
      if not change_shelf(it => it.move(name, places)) { messages.no_room("move {name}") }
    }
    :rename(name, new_name) => @rename_refusal = await rename(name, new_name)
    :remove(name) => await remove(name)
    :put_back(removal) => await put_back(removal)
    :forget(name) => await forget(name)
    :add(globes) => await add(globes)
    :save => await save()
    :catch_up => {}
    :sweep => if shelf_copy.is_current and not @saved.is_unreadable { await sweep() }
  }
}

fn keep(name: Str, snow: Str) {
  if has(name) { return }
  is_kept = await bring_in([(snow_key(name), :found(snow))], it => it.keep(name))
  if not is_kept { messages.no_room("keep {name}") }
}

fn keep_snow(name: Str, snow: Str) {
  if not has(name) {
    messages.gone_before_snow_was_kept(name)
  } else if await with_room(() => await write_snow(snow_key(name), :found(snow))) {
    messages.snow_kept(name)
  } else {
    messages.no_room("keep this snow")
  }
}

// `taken` has the other globe's spelling.
pub type Refusal = gone | taken(Text) | no_room | snow_out_of_reach

var rename_refusal: Refusal? = none

// Waits for its turn, and returns none if the globe was renamed.
pub fn ask_to_rename(name: Str, new_name: Str) -> Refusal? {
  // This stands if the turn never comes.
  @rename_refusal = :no_room
  carry_out(:rename(name, new_name))
  await until not carry_out.running
  @rename_refusal
}

// The snow is under both names when the list changes, so a rename happens whole or not at all.
fn rename(name: Str, new_name: Str) -> Refusal? {
  if not @saved.value.may_rename(name, new_name) {
    if not has(name) { return :gone }
    return :taken(engraved(@saved.value.spelling_of(new_name) else new_name))
  }

  if is_same_city(name, new_name) {
    is_respelled = await with_room(() => change_shelf(it => it.rename(name, new_name)))
    return if is_respelled { none } else { :no_room }
  }

  // Damaged snow isn't copied, since it might pass for sound in the new city.
  snow: Stored = match (await read_snow(name)).open(name) {
    :nothing => :missing
    :out_of_reach => return :snow_out_of_reach
    :damaged => :found(cabinet_file.lost_snow().text())
    :sound(globe) => :found(keepsake.write(rehoused(globe, new_name)))
  }

  is_renamed = await bring_in([(snow_key(new_name), snow)], it => it.rename(name, new_name))
  if not is_renamed { return :no_room }
  await forget(name)
  none
}

// The snow stays in the browser while Undo is on offer, so that Undo needs next to no room.
fn remove(shown: Str) {
  name = @saved.value.spelling_of(shown) else return
  snow = await read_snow(name)
  order = @saved.value.with_removed(@order_before)
  if not change_shelf(it => it.remove(name)) { return messages.no_room("remove {shown}") }
  @order_before = order
  removal = Removal { name, snow, order, renames_seen: @renames.size }
  offer_undo(removal, :first)
}

action offer_undo(removal: Removal, offer: UndoOffer) {
  overlap if running

  await offers.hold(snow_key(removal.name), () => {
    if await messages.offer_undo(engraved(removal.name), offer) {
      carry_out(:put_back(removal))
      await until not carry_out.running
    }
  })

  carry_out(:forget(removal.name))
}

fn put_back(removal: Removal) {
  name = removal.name
  if has(name) { return messages.kept_again(engraved(name)) }
  order = after_renames(removal.order, name, @renames[removal.renames_seen..])
  if await bring_in([(snow_key(name), removal.snow)], it => it.put_back(name, order)) { return }
  offer_undo(removal, :after_no_room)
}

fn forget(name: Str) { await drop_unowned([snow_key(name)]) }

fn save() {
  var globes = List<Entry>()
  for name in copy @spellings {
    snow: json.RawJson? = match await read_snow(name) {
      :missing => none
      :not_text => cabinet_file.lost_snow()
      :out_of_reach => return messages.cabinet_not_saved(name)
      :found(text) => if keepsake.read(text, name) is none {
        cabinet_file.lost_snow()
      } else {
        cabinet_file.as_snow(text)
      }
    }

    globes.push(Entry { name, snow })
  }

  Files.download(File([cabinet_file.write(globes)], file_name, type: "application/json"))
  messages.snow_damaged(globes.filter(it => it.snow == cabinet_file.lost_snow()).map(it => it.name))
}

// Checking the snow is the slow part, so that's done before other changes are held up.
pub action add_from(file: File) {
  queue if running

  bytes = await Files.read_bytes(file) else return messages.file_unread()
  var globes = cabinet_file.read(bytes) else return messages.not_a_cabinet()
  for edit entry in globes {
    entry.name = engraved(entry.name)
    snow = entry.snow else continue
    entry.snow = match keepsake.read(snow.text(), entry.name) {
      some(globe) => json.encode_raw(Keepsake.of(globe))
      none => cabinet_file.lost_snow()
    }

    await sleep(1ms)
  }

  carry_out(:add(globes))

  // Its button looks busy for as long as this is running.
  await until not carry_out.running
}

// The names go on the shelf all at once, after their snow, so a file is added whole or not at all.
fn add(offered: [Entry]) {
  var after = copy @saved.value
  after.add_last(offered.map(it => it.name))
  names = after.names[@saved.value.names.size..]
  fresh = names.filter_map(name => offered.first_where(it => it.name == name))
  files = fresh.map(entry => {
    snow: Stored = if entry.snow is some(raw) { :found(raw.text()) } else { :missing }
    (snow_key(entry.name), snow)
  })

  is_added = names.is_empty() or await bring_in(files, it => it.add_last(names))
  if not is_added { return messages.no_room("add that file's globes") }
  messages.globes_added(fresh.size, offered.size - fresh.size)
  messages.snow_damaged(fresh.filter(it => it.snow == cabinet_file.lost_snow()).map(it => it.name))
}

// Returns false if there's no room. A shelf that can't be read is set aside, as a slot's would be.
fn change_shelf(change: fn(edit Collection)) -> Bool {
  @saved.read_again()
  if @saved.is_unreadable
      and not Storage.set(:local, "{shelf_key}.unread", Storage.get(:local, shelf_key)) {
    return false
  }

  var changed = copy @saved.value
  change(edit changed)
  is_saved = Storage.set(:local, shelf_key, json.encode(changed))
  @saved.read_again()
  is_saved
}

pub fn read_snow(name: Str) -> Stored { await read_file(snow_key(name)) }

fn read_file(key: Str) -> Stored {
  match await Storage.get_file(key) {
    :found(file) => {
      if await Files.read_text(file) is some(snow) { return :found(snow) }

      // Only the bytes can tell a file that isn't text from a read that failed.
      bytes = await Files.read_bytes(file) else return :out_of_reach
      if bytes.utf8() is none { :not_text } else { :out_of_reach }
    }
    :missing => :missing
    :failed(_) => :out_of_reach
  }
}

// Returns false if there's no room. Snow that couldn't be read is left as it is.
fn write_snow(key: Str, snow: Stored) -> Bool {
  file: File? = match snow {
    :found(text) => File([text], "snow.json")
    :missing => none
    :not_text | :out_of_reach => return true
  }

  is_saved = await Storage.set_file(key, file)
  @edition += 1
  is_saved
}

// A snow file's key, and what it's to hold.
type SnowFile = (Text, Stored)

// Puts names on the shelf, after their snow, so that none is ever there without it. Returns false
// if there's no room. Snow that Undo is offering under one of those names must outlast a refusal,
// so it's replaced last, and is deleted only once the change has been made.
fn bring_in(files: [SnowFile], change: fn(edit Collection)) -> Bool {
  on_offer = await offers.held()
  var writes = files.filter(((key, _)) => not on_offer.has(key))
  var if_made = List<SnowFile>(), if_refused = List<SnowFile>()
  for (key, snow) in files.filter(((key, _)) => on_offer.has(key)) {
    offered = await read_file(key)
    if snow == offered { continue }
    if snow is :missing {
      if_made.push((key, snow))
    } else {
      writes.push((key, snow))
      if_refused.push((key, offered))
    }
  }

  is_made = await with_room(() => await write_unowned(writes) and change_shelf(change))
  _ = await write_unowned(if is_made { if_made } else { if_refused })
  is_made
}

// No kept globe owns these files, but a crash could still bring back one that did.
fn write_unowned(files: [SnowFile]) -> Bool {
  if not files.is_empty() { await shelf_copy.make() }
  for (key, snow) in files {
    if not await write_snow(key, snow) { return false }
  }

  true
}

// A write that fails gets one more try, after the snow that's been left behind has gone.
fn with_room(write: fn() -> Bool) -> Bool {
  for _ in 0..2 {
    if await write() { return true }
    await sweep()
  }

  false
}

// Snow is left behind by a change that's cut short, or by a tab that closes while it offers Undo.
fn sweep() {
  await drop_unowned((await Storage.files(snow_folder) else []).map(((key, _)) => key))
}

// Deletes these files, except any that a kept globe owns or that Undo is offering to bring back.
fn drop_unowned(keys: [Text]) {
  on_offer = await offers.held()
  owned = Set.of(@saved.value.names.map(name => snow_key(name)))
  unowned = keys.filter(key => not owned.has(key) and not on_offer.has(key))
  _ = await write_unowned(unowned.map(key => (key, Stored.missing)))
}

fn snow_key(name: Str) -> Text { snow_folder + name_key(name) }
