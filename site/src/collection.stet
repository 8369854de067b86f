// The names of the globes that someone has kept, in their order.
import json { Json }
import ./names { is_same_city, name_key }

// A shelf that an earlier version saved may have several spellings of one name.
pub data Collection { names: List<Text> = [] }
pub Collection is Json

pub fn Collection.has(self, name: Str) -> Bool { @names.any(kept => is_same_city(kept, name)) }

pub fn Collection.spelling_of(self, name: Str) -> Text? {
  key = name_key(name)
  @names.first_where(kept => name_key(kept) == key)
}

// The newest spelling of each name, in its place.
pub fn Collection.on_shelf(self) -> List<Text> {
  // No name is lost or made up, and none is shown twice.
  claim every shown in result { @names.has(shown) }
  claim every kept in @names { result.any(shown => name_key(shown) == name_key(kept)) }
  claim every later in 0..result.size {
    every earlier in 0..later { name_key(result[earlier]) != name_key(result[later]) }
  }

  var keys = Set<Text>(), newest = List<Text>()
  for kept in @names {
    invariant every shown in newest { keys.has(name_key(shown)) and @names.has(shown) }
    invariant every later in 0..newest.size {
      every earlier in 0..later { name_key(newest[earlier]) != name_key(newest[later]) }
    }

    if keys.add(name_key(kept)) { newest.push(kept) }
  }

  newest
}

pub fn Collection.keep(edit self, name: Str) {
  claim @names == if old @has(name) { old @names } else { [Text(name)] + old @names }

  if not @has(name) { @names.insert(0, name) }
}

// Adds the names that aren't kept, and don't repeat an earlier one.
pub fn Collection.add_last(edit self, offered: [Text]) {
  spec count = old @names.size
  claim @names.size >= count and @names[..count] == old @names
  claim every name in offered { @has(name) }
  claim every later in count..@names.size {
    offered.has(@names[later])
      and every earlier in 0..later { name_key(@names[earlier]) != name_key(@names[later]) }
  }

  var keys = Set.of(@names.map(kept => name_key(kept)))
  for name in offered {
    invariant every kept in @names { keys.has(name_key(kept)) }
    invariant every key in keys { @names.any(kept => name_key(kept) == key) }

    if keys.add(name_key(name)) { @names.push(name) }
  }
}

pub fn Collection.remove(edit self, name: Str) {
  claim @names == others(old @names, name)

  @names.retain(kept => not is_same_city(kept, name))
}

// Moves a globe later by this many places, or earlier if that's negative, as far as there's room.
pub fn Collection.move(edit self, name: Str, places: Int) {
  // It drops an old shelf's hidden spellings, but loses no globe, and moves no other.
  spec shown = old @on_shelf()
  claim is_permutation(@names, shown)
  claim others(@names, name) == others(shown, name)

  @names = @on_shelf()
  from = @names.find_where(kept => is_same_city(kept, name)) else return
  moved = @names.remove(from)
  prove others(@names, name) == others(shown, name)
  @names.insert((from + places).clamp(0, @names.size), moved)
}

// A globe can't take another's name, though it can take a new spelling of its own.
pub fn Collection.may_rename(self, name: Str, new_name: Str) -> Bool {
  claim result
    == (@has(name) and every kept in @names {
      if name_key(kept) == name_key(new_name) { name_key(kept) == name_key(name) }
    })

  @has(name) and (is_same_city(name, new_name) or not @has(new_name))
}

// Like a move, it drops an old shelf's hidden spellings.
pub fn Collection.rename(edit self, name: Str, new_name: Str) {
  spec shown = old @on_shelf()
  spec is_allowed = old @may_rename(name, new_name)
  claim if not is_allowed { @names == old @names }
  claim if is_allowed {
    @names.size == shown.size and every place in 0..shown.size {
      @names[place]
        == if name_key(shown[place]) == name_key(name) { new_name } else { shown[place] }
    }
  }

  // No other globe is lost, no two become one, and the old name doesn't linger.
  claim every kept in old @names { name_key(kept) == name_key(name) or @has(kept) }
  claim if is_allowed {
    every later in 0..@names.size {
      every earlier in 0..later { name_key(@names[earlier]) != name_key(@names[later]) }
    }
  }

  claim if is_allowed {
    @has(new_name) and @has(name) == (name_key(name) == name_key(new_name))
  }

  if not @may_rename(name, new_name) { return }
  @names = @on_shelf().map(kept => if is_same_city(kept, name) { Text(new_name) } else { kept })
}

// Brings a removed globe back. `order` is how the names stood then, with this one among them, and
// undo_places.stet works that out.
pub fn Collection.put_back(edit self, name: Str, order: [Text]) {
  claim if old @has(name) {
    @names == old @names
  } else {
    @names.has(name) and @names.size == old @names.size + 1 and others(@names, name) == old @names
  }

  if @has(name) { return }

  // It goes behind as many globes as stood ahead of it, and behind any that were kept since.
  ahead = order[..order.find_where(other => other == name) else 0]
  newly_kept = @names.find_where(other => order.has(other)) else @names.size
  @names.insert(newly_kept + @names[newly_kept..].count(other => ahead.has(other)), name)
}

spec fn others(names: [Text], name: Str) -> [Text] {
  names.filter(kept => name_key(kept) != name_key(name))
}

test "a city is kept once, and removing it leaves the others in order" {
  var collection = Collection {}
  for name in ["Oslo", "Lima", "OSLO", "Kyoto"] { collection.keep(name) }
  expect collection.names == ["Kyoto", "Lima", "Oslo"]
  collection.remove("lima")
  expect collection.names == ["Kyoto", "Oslo"]
}

type Town = oslo | lima | izmir

// Each spelling is told from the others by how many invisible characters follow it.
test "any old shelf shows each name's first spelling, in order" (towns: List<Town>) {
  var collection = Collection {}, expected = List<Text>()
  for place, town in towns {
    spelling = town.name + "\u{200b}".repeat(place)
    collection.names.push(spelling)
    if not towns[..place].has(town) { expected.push(spelling) }
  }

  expect collection.on_shelf() == expected
  collection.remove("LİMA")
  expect collection.on_shelf() == expected.filter(name => not name.starts_with("lima"))
}

test "a globe that's put back keeps its place among later changes, and isn't repeated" {
  order: List<Text> = ["Oslo", "Lima", "Kyoto"]
  (name, now, expected) = each(
    ("Oslo", "Riga Lima Kyoto", "Riga Oslo Lima Kyoto"),
    ("Kyoto", "Oslo Lima Riga", "Oslo Lima Kyoto Riga"),
    ("Oslo", "Kyoto Lima", "Oslo Kyoto Lima"),
    ("Lima", "Kyoto Oslo", "Kyoto Lima Oslo"),
    ("Lima", "LIMA Oslo Kyoto", "LIMA Oslo Kyoto"),
  )
  var collection = Collection { names: now.words().list().map(word => Text(word)) }
  collection.put_back(name, order)
  expect collection.names.join(" ") == expected
}

test "a move counts the places on the shelf, and stops at each end" {
  (name, places, expected) = each(
    ("lima", -1, "Oslo Lima Riga"),
    ("lima", -9, "Lima Oslo Riga"),
    ("oslo", 1, "Riga Oslo Lima"),
    ("oslo", 9, "Riga Lima Oslo"),
    ("kyoto", 1, "Oslo Riga Lima"),
  )
  var collection = Collection { names: ["Oslo", "Riga", "OSLO", "Lima"] }
  collection.move(name, places)
  expect collection.on_shelf().join(" ") == expected
}

test "a rename keeps the place, leaves no old spelling, and takes no other globe's name" {
  (name, new_name, expected) = each(
    ("oslo", "Kyoto", "Kyoto Riga Lima"),
    ("Oslo", "oslo", "oslo Riga Lima"),
    ("Lima", "Kyoto", "Oslo Riga Kyoto"),
    ("Riga", "LİMA", "Oslo Riga Lima"),
    ("Kyoto", "Bern", "Oslo Riga Lima"),
  )
  var collection = Collection { names: ["Oslo", "Riga", "OSLO", "Lima"] }
  collection.rename(name, new_name)
  expect collection.on_shelf().join(" ") == expected
}

test "added names go last, in order, unless they're kept or repeated" {
  var collection = Collection { names: ["Kyoto", "Oslo"] }
  collection.add_last(["Prague", "OSLO", "Lima", "prague"])
  expect collection.names == ["Kyoto", "Oslo", "Prague", "Lima"]
}
