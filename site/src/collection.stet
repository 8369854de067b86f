// The globes that someone has kept, newest first. A name is all that it takes to grow one again.
import json { Json }
import ./city { name_key }

pub data Collection { names: List<Text> = [] }
pub Collection is Json

pub fn Collection.has(self, name: Str) -> Bool { @names.any(kept => is_same_city(kept, name)) }

pub fn Collection.keep(edit self, name: Str) {
  if not @has(name) { @names.insert(0, name) }
}

pub fn Collection.remove(edit self, name: Str) {
  @names.retain(kept => not is_same_city(kept, name))
}

pub fn is_same_city(first: Str, second: Str) -> Bool { name_key(first) == name_key(second) }

test "a city is kept once, and removing it leaves the others in order" {
  var collection = Collection {}
  for name in ["Oslo", "Lima", "OSLO", "Kyoto"] { collection.keep(name) }
  expect collection.names == ["Kyoto", "Lima", "Oslo"]
  collection.remove("lima")
  expect collection.names == ["Kyoto", "Oslo"]
}
