test "removals that are undone in any order leave the shelf as it was" (size: u8, steps: List<u8>) {
  names = List.filled_by(1 + size % 7, n => "Town {n}")
  var collection = Collection { names }, history = History()
  var removals = Map<Text, Place>()
  for step in steps {
    name = names[step % names.size]
    if removals.swap_remove(name) is some(place) {
      collection.put_back(name, history.order_for(place))
    } else {
      removals[name] = history.note_removal(name, collection)
      collection.remove(name)
    }

    expect collection.names == names.filter(other => not removals.has(other))
  }
}

test "a removed globe goes back to its place, however the others are renamed" (
  at: u8,
  steps: List<(u8, u8)>,
) {
  order = List.filled_by(4, n => "Town {n}")
  removed = order[at % 4]
  var collection = Collection { names: order }, history = History()
  place = history.note_removal(removed, collection)
  collection.remove(removed)
  for (which, to) in steps {
    before = copy collection.names
    collection.rename(before[which % 3], "{["Town", "TOWN"][to % 2]} {to / 2 % 6}")
    history.note_change(before, collection.names)
  }

  var expected = copy collection.names
  if not collection.has(removed) { expected.insert(at % 4, removed) }
  collection.put_back(removed, history.order_for(place))
  expect collection.names == expected
}

test "keeping, moving and removing aren't taken for a rename" {
  before: List<Text> = ["Oslo", "Lima", "Riga"]
  after = each("Bern Oslo Lima Riga", "Lima Oslo Riga", "Oslo Riga", "Bern Oslo Riga")
  expect Rename.between(before, after.words().list().map(word => Text(word))) is none
}
