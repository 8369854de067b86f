// Asks for a kept globe's new name, in front of the cabinet.
import browser
import widgets/dialog
import ./keeping { Refusal }
import ./names

pub view Renaming(name: Str, on.cancel, on.renamed: Text) {
  var typed = Text(name)
  var complaint: Text? = none

  action save() {
    skip if running

    new_name = names.spelled(@typed) else return complain("A globe's name can't be blank.")
    @complaint = none
    match await keeping.rename(name, new_name) {
      some(refusal) => complain(in_words(refusal))
      none => await on.renamed(new_name)
    }
  }

  fn complain(sentence: Str) {
    @complaint = sentence
    Window.focus("new-name")
  }

  // A rename that's under way can't be called back.
  fn cancel() {
    if not save.running { on.cancel() }
  }

  <dialog.Dialog class="renaming dark" aria-labelledby="renaming-title" on.close={cancel()}>
    <form on.submit={save()}>
      <h2 id="renaming-title">"Rename {name}"</h2>
      <input
        id="new-name"
        aria-label="New name"
        aria-describedby="complaint"
        aria-invalid={@complaint is not none}
        autocomplete="off"
        spellcheck="false"
        autofocus
        value={edit @typed}
        on.mount={select_all(element)}
        on.input={@complaint = none}
      />
      <p id="complaint" role="alert">{@complaint else ""}</p>
      <footer>
        <button type="button" disabled={save.running} on.click={cancel()}>"Cancel"</button>
        <button class="save" aria-busy={save.running}>"Save"</button>
      </footer>
    </form>
  </dialog.Dialog>
}

fn select_all(field: HTMLInputElement) { field.select() }

fn in_words(refusal: Refusal) -> Text {
  match refusal {
    :gone => "This globe has been removed or renamed in another tab."
    :taken(other) => "You already have a globe called {other}."
    :no_room => "Couldn't rename it, since this browser has no room. Nothing has changed."
    :snow_unread =>
      "Couldn't rename it, since this browser wouldn't read its snow. Nothing has changed."
  }
}
