// A killed browser keeps its files, but its local storage goes back to some earlier moment.
import test_tabs { BrowserTab, css, wait }
import ./cabinet_file { Entry, as_snow }
import ./dice { Dice }
import ./helpers {
  add_file, all_on_the_glass, first_snow, flakes, in_cabinet, on_shelf, open_page, press, reload,
  rename, settled_snow, shrink, stock, stored_snow, tally,
}

with test_tabs

const towns: List<Text> = ["Lima", "Oslo", "Riga"]

fn local_storage(tab: BrowserTab) -> Map<Text, Text?> {
  Map.of(tab.stored_keys(:local), key => (key, tab.stored(:local, key)))
}

fn crash_back_to(tab: BrowserTab, earlier: Map<Text, Text?>) {
  for key in tab.stored_keys(:local) { tab.store(:local, key, none, is_heard: false) }
  for key, text in earlier { tab.store(:local, key, text, is_heard: false) }
  reload(tab)
}

fn kept(tab: BrowserTab) -> List<(Text, Text?)> {
  on_shelf(tab).map(name => (name, stored_snow(tab, name)))
}

// A town that isn't kept is added or is another's new name, and one that's kept is removed.
fn change_at_random(tab: BrowserTab, edit dice: Dice, step: Int) {
  town = dice.pick(towns)
  others = towns.filter(name => in_cabinet(tab).has(name))
  if others.has(town) {
    press(tab, "Remove {town}")
    press(tab, dice.pick(["Undo", "Dismiss", "Dismiss"]))
  } else if not others.is_empty() and dice.pick([true, false]) {
    rename(tab, dice.pick(others), town)
  } else {
    snow = as_snow(first_snow(town).replace(`"tilt":0,`, "\"tilt\":{step},"))
    add_file(tab, cabinet_file.write([Entry { name: town, snow: dice.pick([snow, snow, none]) }]))
    press(tab, "Dismiss")
  }
}

test "after any changes and a crash, the collection is as it was at some moment, snow and all" {
  set_time_limit(600s)
  var dice = Dice(u32(each(1..=4)))
  tab = open_page(address: "/?name=Bern")
  shrink(tab)
  stock(tab, [
    ("Bern", settled_snow("Bern")), ("Lima", first_snow("Lima")), ("Oslo", first_snow("Oslo")),
  ])
  for round in 0..3 {
    press(tab, "Open the cabinet")
    var (storages, moments) = ([local_storage(tab)].list(), [kept(tab)].list())
    for step in 1..=4 {
      change_at_random(tab, edit dice, 4 * round + step)
      storages.push(local_storage(tab))
      moments.push(kept(tab))
    }

    last_on_disk = dice.pick([0, 0, 1, 2, 3])
    crash_back_to(tab, storages[last_on_disk])
    expect moments[last_on_disk..].has(kept(tab))
  }
}

test "a globe that only the crash had lost is on show with its snow from the first" {
  set_time_limit(120s)
  tab = open_page(address: "/?name=Pargue")
  stock(tab, [("Pargue", settled_snow("Pargue", degrees: 180.0))])
  before = local_storage(tab)
  press(tab, "Open the cabinet")
  rename(tab, "Pargue", "Prague")
  wait(500ms)
  always(() => flakes(tab, "Adrift") == 0, () => crash_back_to(tab, before))
  expect tab.address() == "/?name=Prague" and tally(tab) == all_on_the_glass
}

test "a globe that's kept under a removed one's name has the new snow, which stays" {
  set_time_limit(180s)
  (old_snow, new_snow) = (first_snow("Pargue"), settled_snow("Pargue"))
  tab = open_page(address: "/?name=Pargue")
  stock(tab, [("Pargue", new_snow)])
  tab.store_file("snow/pargue", old_snow.bytes)
  press(tab, "Remove this globe")
  press(tab, "Dismiss")
  wait(1s)
  press(tab, "Keep this globe")
  reload(tab)
  wait(20s)
  expect kept(tab) == [("Pargue", new_snow)]
}
