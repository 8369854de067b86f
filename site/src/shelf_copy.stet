// A copy of the shelf in a file, which a crash can't set back as it can local storage. A shelf that
// turns out to be older than its copy is replaced by it. safekeeping.stet says when it's made.
import browser
import json { Json }

pub const shelf_key = "shelf"

// The file has the copy. Local storage has only its number, which a crash loses with the shelf.
const copy_key = "shelf.copy"

data ShelfCopy { number: Int, shelf: Text? }
ShelfCopy is Json { is_saved = true }

fn last_number() -> Int { Storage.get(:local, copy_key)?.to_int() else 0 }

// This does nothing if there's no room.
pub fn make() {
  before = Storage.get(:local, copy_key)
  made = ShelfCopy { number: last_number() + 1, shelf: Storage.get(:local, shelf_key) }

  // The number goes first, so that only a crash can leave it behind the file's.
  if not Storage.set(:local, copy_key, "{made.number}") { return }
  if not await Storage.set_file(copy_key, File([json.encode(made)], "shelf.json")) {
    _ = Storage.set(:local, copy_key, before)
  }
}

// This tab has seen that the shelf is no older than its copy. Only a crash could change that.
pub var is_current = false

fn newer_copy() -> ShelfCopy? {
  if @is_current { return none }
  found: ShelfCopy? = match await Storage.get_file(copy_key) {
    :found(file) => json.try_decode<ShelfCopy>(try await Files.read_text(file))
    :missing => none
    :failed(_) => return none
  }

  if found is some(newer) and newer.number > last_number() { return newer }
  @is_current = true
  none
}

pub fn is_newer() -> Bool { await newer_copy() is not none }

pub fn restore_if_newer() {
  found = await newer_copy() else return
  _ = Storage.set(:local, shelf_key, found.shelf)
    and Storage.set(:local, copy_key, "{found.number}")
}
