// The globes that someone has kept, newest first. A name is all that it takes to grow one again.
import json { Json }
import ./names { name_key }

// A shelf that an earlier version saved may have several spellings of one name.
pub data Collection { names: List<Text> = [] }
pub Collection is Json

pub fn Collection.has(self, name: Str) -> Bool { @names.any(kept => is_same_city(kept, name)) }

// The newest spelling of each name, in its place.
pub fn Collection.on_show(self) -> List<Text> {
  // No name is lost, and none is shown twice.
  claim every kept in @names { result.any(shown => name_key(shown) == name_key(kept)) }
  claim every later in 0..result.size {
    every earlier in 0..later { name_key(result[earlier]) != name_key(result[later]) }
  }

  var keys = Set<Text>(), newest = List<Text>()
  for kept in @names {
    invariant every shown in newest { keys.has(name_key(shown)) }
    invariant every later in 0..newest.size {
      every earlier in 0..later { name_key(newest[earlier]) != name_key(newest[later]) }
    }

    if keys.add(name_key(kept)) { newest.push(kept) }
  }

  newest
}

pub fn Collection.keep(edit self, name: Str) {
  if not @has(name) { @names.insert(0, name) }
}

pub fn Collection.remove(edit self, name: Str) {
  @names.retain(kept => not is_same_city(kept, name))
}

pub fn is_same_city(first: Str, second: Str) -> Bool { name_key(first) == name_key(second) }

test "a city is kept once, and removing it leaves the others in order" {
  var collection = Collection {}
  for name in ["Oslo", "Lima", "OSLO", "Kyoto"] { collection.keep(name) }
  expect collection.names == ["Kyoto", "Lima", "Oslo"]
  collection.remove("lima")
  expect collection.names == ["Kyoto", "Oslo"]
}

type Town = oslo | lima | izmir

// Each spelling is told from the others by how many invisible characters follow it.
test "any old shelf shows each name's first spelling, in order" (towns: List<Town>) {
  var collection = Collection {}, expected = List<Text>()
  for place, town in towns {
    spelling = town.name + "\u{200b}".repeat(place)
    collection.names.push(spelling)
    if not towns[..place].has(town) { expected.push(spelling) }
  }

  expect collection.on_show() == expected
  collection.remove("LİMA")
  expect collection.on_show() == expected.filter(name => not name.starts_with("lima"))
}
