// Reads and writes the snow in the browser. Each globe's is a file of its own, so that damage to
// one can't reach the others.
import browser
import storage
import ./kept_snow { Kept }
import ./names { name_key }

const folder = "snow/"

// This goes up whenever any globe's snow may have changed.
pub var edition = 0
live other_tabs = storage.watch(folder, on.outside_change: @edition += 1)

pub fn key_of(name: Str) -> Text { folder + name_key(name) }

// This is empty if the browser won't list them.
pub fn all_keys() -> List<Text> { (await Storage.files(folder) else []).map(((key, _)) => key) }

// The only damage that this finds is a file that isn't text. `kept_snow.checked` finds the rest.
pub fn read(key: Str) -> Kept<Text> {
  match await Storage.get_file(key) {
    :found(file) => {
      if await Files.read_text(file) is some(snow) { return :found(snow) }

      // Only the bytes can tell a file that isn't text from a read that failed.
      bytes = await Files.read_bytes(file) else return :unread
      if bytes.utf8() is none { :damaged } else { :unread }
    }
    :missing => :missing
    :failed(_) => :unread
  }
}

// What's to be done to a file.
pub type Order = write(Text) | delete | leave

// Puts a file back as it was when it was read. Without its text, all that can be done is to leave
// it.
pub fn order_to_restore(was: Kept<Text>) -> Order {
  match was {
    :found(text) => :write(text)
    :missing => :delete
    :damaged | :unread => :leave
  }
}

// Returns false if there's no room.
pub fn apply(key: Str, order: Order) -> Bool {
  file: File? = match order {
    :write(text) => File([text], "snow.json")
    :delete => none
    :leave => return true
  }

  is_saved = await Storage.set_file(key, file)
  @edition += 1
  is_saved
}
