// Knows which snow files Undo is offering to bring back, in every tab. Each offer holds a lock,
// which the browser lets go of if its tab closes. Only a secure page has locks, so any other knows
// only of its own offers.
import browser

const lock_prefix = "undo "

// A key is here twice if its name has been removed twice.
var held_here = List<Text>()

pub fn hold(take key: Text, offer: fn()) {
  @held_here.push(key)
  if window.is_secure_context {
    _ = await navigator.locks.request(lock_prefix + key, LockOptions(mode: :shared), _ => {
      await offer()
    }) catch _ {
      panic("the removal's own turn had a lock")
    }
  } else {
    await offer()
  }

  _ = @held_here.remove(@held_here.find(key) else panic("it was added above"))
}

pub fn held() -> Set<Text> {
  var keys = Set.of(@held_here)
  if not window.is_secure_context { return keys }
  locks = await navigator.locks.query() catch _ { panic("this turn has a lock") }
  for lock in (locks.held else []) + (locks.pending else []) {
    if lock.name?.strip_prefix(lock_prefix) is some(key) { _ = keys.add(key) }
  }

  keys
}
