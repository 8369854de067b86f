// What the page says about the collection. The Rename field has its own complaints.
import widgets/toasts

pub fn snow_kept(name: Str) { toasts.show("Kept this snow in {name}.") }

pub fn gone_before_snow_was_kept(name: Str) {
  toasts.show("{name} is no longer on your shelf, so this snow wasn't kept.", kind: :warning)
}

pub fn snow_damaged(names: [Text]) {
  match names {
    [] => {}
    [name] => warn("The snow that was kept in {name} is damaged, so it gets a fresh snowfall.")
    [name, ..] => warn(
      "The snow that was kept in {name} and {(names.size - 1).with_noun("other", "others")} "
        + "is damaged, so each gets a fresh snowfall."
    )
  }
}

pub fn snow_unread(name: Str) {
  warn(
    "Couldn't read the snow that was kept in {name} just now, so it has a fresh snowfall meanwhile."
  )
}

// `deed` finishes a sentence that begins with "Couldn't".
pub fn no_room(deed: Str) {
  refuse("Couldn't {deed}, since this browser has no room. Nothing has changed.")
}

// A browser that blocks site data refuses its locks too.
pub fn turn_refused() { no_room("change your shelf") }

// The first offer follows a removal, and another follows each Undo that there's no room for.
pub type UndoOffer = first | after_no_room

// Waits until the offer has gone, and returns true if it was taken.
pub fn offer_undo(name: Str, offer: UndoOffer) -> Bool {
  match offer {
    :first => await toasts.show_with_button("Removed {name}.", "Undo", duration: 15s)
    // This one stays until it's dismissed, which leaves time to make room.
    :after_no_room => await toasts.show_with_button(
      "Couldn't bring {name} back, since this browser has no room.",
      "Undo",
      kind: :error,
      duration: 0s,
    )
  }
}

pub fn kept_again(name: Str) {
  toasts.show("{name} has been kept again since, so it stays as it is.")
}

pub fn cabinet_not_saved(unread: Str) {
  refuse(
    "Couldn't save the cabinet, since this browser wouldn't read the snow in {unread} just now."
  )
}

pub fn file_unread() { refuse("That file couldn't be read, so nothing was added.") }

pub fn not_a_cabinet() {
  refuse("That file isn't a cabinet of globes, or it's been cut short, so nothing was added.")
}

pub fn globes_added(added: Int, skipped: Int) {
  toasts.show("Added {added.with_noun("globe", "globes")} and skipped {skipped}.", duration: 15s)
}

fn warn(text: Str) { toasts.show(text, kind: :warning, duration: 15s) }
fn refuse(text: Str) { toasts.show(text, kind: :error, duration: 10s) }
