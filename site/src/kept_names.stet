// The names of the kept globes, which are one short text in the browser's local storage.
import browser
import json
import storage
import ./collection { Collection }
import ./names { engraved }
import ./shelf_copy { shelf_key }

// This is only read. A slot goes on showing a change that it couldn't save, and saves it later.
live saved = storage.slot(shelf_key, Collection {})

pub live list = @saved.value
pub live on_shelf = @list.on_shelf()
pub live spellings = @on_shelf.map(kept => engraved(kept))

pub fn has(name: Str) -> Bool { @list.has(name) }

// Takes in what other tabs have changed, and whatever a crash took from the shelf but not its copy.
pub fn catch_up() {
  await shelf_copy.restore_if_newer()
  @saved.read_again()
}

// A shelf that's damaged, or may be older than its copy, can lack names that own snow.
pub fn is_complete() -> Bool { shelf_copy.is_current and not @saved.is_unreadable }

// Returns false if there's no room. A damaged shelf is set aside, as a slot's would be.
pub fn change(edit_list: fn(edit Collection)) -> Bool {
  @saved.read_again()
  if @saved.is_unreadable
      and not Storage.set(:local, "{shelf_key}.unread", Storage.get(:local, shelf_key)) {
    return false
  }

  var changed = copy @saved.value
  edit_list(edit changed)
  is_saved = Storage.set(:local, shelf_key, json.encode(changed))
  @saved.read_again()
  is_saved
}
