// Opens the collection, takes a globe down from it, and keeps, moves and renames one.
import browser
import ./cabinet_file
import ./errands
import ./keepsake
import ./kept_names
import ./kept_snow { Kept, Sound, checked }
import ./messages
import ./names { engraved, is_same_city }
import ./rehousing { rehoused }
import ./safekeeping { Arrival, bring_in }
import ./snow_files { Order, key_of }
import ./turns

// Until this is true, the shelf may be one that a crash has left out of date.
var is_open = false

task open_shelf {
  await errands.recover_from_crash()
  @is_open = true

  // Sweeping can wait until the page has been painted. Without locks, it might take another tab's
  // snow.
  await sleep(10s)
  if not window.is_secure_context { return }
  _ = await errands.carry_out_unasked(() => {
    if kept_names.is_complete() { await safekeeping.sweep() }
  })
}

// The snow that's kept under this name, for putting it on show.
pub fn take_down(name: Str) -> Kept<Sound> {
  await until @is_open
  if not kept_names.has(name) { return :missing }

  // An errand that's been asked for may be about to change this snow.
  await until turns.are_all_over
  checked(await snow_files.read(key_of(name)), name)
}

pub action keep(name: Text, snow: Text) {
  overlap if running

  _ = await errands.carry_out(() => {
    if kept_names.has(name) { return }
    is_kept = await bring_in([Arrival { name, order: :write(snow) }], it => it.keep(name))
    if not is_kept { messages.no_room("keep {name}") }
  })
}

pub action keep_snow(name: Text, snow: Text) {
  overlap if running

  _ = await errands.carry_out(() => {
    if not kept_names.has(name) {
      messages.gone_before_snow_was_kept(name)
    } else if await safekeeping.replace_snow(name, snow) {
      messages.snow_kept(name)
    } else {
      messages.no_room("keep this snow")
    }
  })
}

pub action move(name: Text, places: Int) {
  overlap if running

  _ = await errands.carry_out(() => {
    if not kept_names.change(it => it.move(name, places)) { messages.no_room("move {name}") }
  })
}

// `taken` has the other globe's spelling.
pub type Refusal = gone | taken(Text) | no_room | snow_unread

// Returns none if the globe was renamed.
pub fn rename(name: Str, new_name: Str) -> Refusal? {
  await errands.carry_out(() => await rename_now(name, new_name)) else some(:no_room)
}

fn rename_now(name: Str, new_name: Str) -> Refusal? {
  if not kept_names.list.may_rename(name, new_name) {
    if not kept_names.has(name) { return :gone }
    return :taken(engraved(kept_names.list.spelling_of(new_name) else new_name))
  }

  if is_same_city(name, new_name) {
    is_respelled =
      await safekeeping.with_room(() => kept_names.change(it => it.rename(name, new_name)))
    return if is_respelled { none } else { :no_room }
  }

  // Damaged snow isn't copied, since it might pass for sound in the new city.
  order: Order = match checked(await snow_files.read(key_of(name)), name) {
    :missing => :delete
    :unread => return :snow_unread
    :damaged => :write(cabinet_file.damaged_snow().text())
    :found(sound) => :write(keepsake.write(rehoused(sound.globe, new_name)))
  }

  is_renamed = await bring_in([Arrival { name: new_name, order }], it => it.rename(name, new_name))
  if not is_renamed { return :no_room }
  await safekeeping.forget(name)
  none
}
