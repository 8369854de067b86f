// The state that a globe's kept snow is in, and what each word for it means.
import ./globe { Globe }
import ./keepsake

// `Found` is whatever the holder has of the snow, such as its file's text or the globe itself.
pub type Kept<Found> =
  // None was kept, as with a globe from an old shelf.
  | missing
  // The browser won't read it just now, so it may well be sound.
  | unread
  // It was read, and it isn't snow that this globe could have.
  | damaged
  | found(Found)

pub fn Kept.map<Found, Other>(self, convert: fn(Found) -> Other) -> Kept<Other> {
  match self {
    :missing => :missing
    :unread => :unread
    :damaged => :damaged
    :found(snow) => :found(convert(snow))
  }
}

// Snow that keeps every rule in its city, and the text that it came from.
pub data Sound { globe: Globe, text: Text }

// This is slow, so it's a step apart from reading the file.
pub fn checked(take file: Kept<Text>, name: Str) -> Kept<Sound> {
  match take file {
    :missing => :missing
    :unread => :unread
    :damaged => :damaged
    :found(text) => :found(Sound { globe: keepsake.read(text, name) else return :damaged, text })
  }
}
