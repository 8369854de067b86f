// Keeps the collection in the browser. The names are one short text, and each globe's snow is a
// file of its own, so that damage to one can't reach the others.
import browser
import json
import ./cabinet_file { Entry }
import ./errands
import ./keepsake { Keepsake }
import ./kept_names
import ./kept_snow { Kept, Sound, checked }
import ./messages
import ./names { engraved, is_same_city }
import ./rehousing { rehoused }
import ./safekeeping { Arrival, bring_in }
import ./snow_files { Order, key_of }
import ./turns

const file_name = "Snow globe cabinet.json"

// Until this is true, the shelf may be one that a crash has left out of date.
var is_open = false

task open_shelf {
  await errands.recover_from_crash()
  @is_open = true

  // Sweeping can wait until the page has been painted. Without locks, it might take another tab's
  // snow.
  await sleep(10s)
  if not window.is_secure_context { return }
  _ = await errands.carry_out_unasked(() => {
    if kept_names.is_complete() { await safekeeping.sweep() }
  })
}

pub fn take_down(name: Str) -> Kept<Sound> {
  await until @is_open
  if not kept_names.has(name) { return :missing }

  // An errand that's been asked for may be about to change this snow.
  await until turns.are_all_over
  checked(await snow_files.read(key_of(name)), name)
}

pub action keep(name: Text, snow: Text) {
  overlap if running

  _ = await errands.carry_out(() => {
    if kept_names.has(name) { return }
    is_kept = await bring_in([Arrival { name, order: :write(snow) }], it => it.keep(name))
    if not is_kept { messages.no_room("keep {name}") }
  })
}

pub action keep_snow(name: Text, snow: Text) {
  overlap if running

  _ = await errands.carry_out(() => {
    if not kept_names.has(name) {
      messages.gone_before_snow_was_kept(name)
    } else if await safekeeping.replace_snow(name, snow) {
      messages.snow_kept(name)
    } else {
      messages.no_room("keep this snow")
    }
  })
}

pub action move(name: Text, places: Int) {
  overlap if running

  _ = await errands.carry_out(() => {
    if not kept_names.change(it => it.move(name, places)) { messages.no_room("move {name}") }
  })
}

// `taken` has the other globe's spelling.
pub type Refusal = gone | taken(Text) | no_room | snow_unread

// Returns none if the globe was renamed.
pub fn rename(name: Str, new_name: Str) -> Refusal? {
  await errands.carry_out(() => await rename_now(name, new_name)) else some(:no_room)
}

fn rename_now(name: Str, new_name: Str) -> Refusal? {
  if not kept_names.list.may_rename(name, new_name) {
    if not kept_names.has(name) { return :gone }
    return :taken(engraved(kept_names.list.spelling_of(new_name) else new_name))
  }

  if is_same_city(name, new_name) {
    is_respelled =
      await safekeeping.with_room(() => kept_names.change(it => it.rename(name, new_name)))
    return if is_respelled { none } else { :no_room }
  }

  // Damaged snow isn't copied, since it might pass for sound in the new city.
  order: Order = match checked(await snow_files.read(key_of(name)), name) {
    :missing => :delete
    :unread => return :snow_unread
    :damaged => :write(cabinet_file.damaged_snow().text())
    :found(sound) => :write(keepsake.write(rehoused(sound.globe, new_name)))
  }

  is_renamed = await bring_in([Arrival { name: new_name, order }], it => it.rename(name, new_name))
  if not is_renamed { return :no_room }
  await safekeeping.forget(name)
  none
}

pub action save() {
  overlap if running

  _ = await errands.carry_out(() => {
    var globes = List<Entry>()
    for name in copy kept_names.spellings {
      snow: json.RawJson? = match checked(await snow_files.read(key_of(name)), name) {
        :missing => none
        :damaged => cabinet_file.damaged_snow()
        :unread => return messages.cabinet_not_saved(name)
        :found(sound) => cabinet_file.as_snow(sound.text)
      }

      globes.push(Entry { name, snow })
    }

    Files.download(File([cabinet_file.write(globes)], file_name, type: "application/json"))
    messages.snow_damaged(
      globes.filter(it => it.snow == cabinet_file.damaged_snow()).map(it => it.name)
    )
  })
}

// Checking the snow is the slow part, so that's done before other changes are held up. The button
// looks busy for as long as this is running.
pub action add_from(file: File) {
  queue if running

  bytes = await Files.read_bytes(file) else return messages.file_unread()
  var globes = cabinet_file.read(bytes) else return messages.not_a_cabinet()
  for edit entry in globes {
    entry.name = engraved(entry.name)
    snow = entry.snow else continue
    entry.snow = match keepsake.read(snow.text(), entry.name) {
      some(globe) => json.encode_raw(Keepsake.of(globe))
      none => cabinet_file.damaged_snow()
    }

    // A large file takes seconds, and the page can only paint and answer while this waits.
    await sleep(1ms)
  }

  _ = await errands.carry_out(() => await add(globes))
}

fn add(offered: [Entry]) {
  var after = copy kept_names.list
  after.add_last(offered.map(it => it.name))
  names = after.names[kept_names.list.names.size..]
  fresh = names.filter_map(name => offered.first_where(it => it.name == name))
  arrivals = fresh.map(entry => Arrival {
    name: entry.name,
    order: if entry.snow is some(raw) { :write(raw.text()) } else { :delete },
  })

  is_added = names.is_empty() or await bring_in(arrivals, it => it.add_last(names))
  if not is_added { return messages.no_room("add that file's globes") }
  messages.globes_added(fresh.size, offered.size - fresh.size)
  messages.snow_damaged(
    fresh.filter(it => it.snow == cabinet_file.damaged_snow()).map(it => it.name)
  )
}
