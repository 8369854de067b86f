import test_tabs { becomes_true, css }
import ./cabinet_file { as_snow }
import ./globe { Globe }
import ./helpers {
  add_file, all_on_the_glass, exhibit, first_snow, flakes, globes_in, in_cabinet, on_shelf,
  open_cabinet, open_page, press, reload, save_cabinet, settled_snow, stock, stored_snow, tally,
}
import ./keepsake { Damage, damaged }
import ./sessions { settled_globe }

with test_tabs

test "a saved cabinet is added after another browser's globes, and never replaces one" {
  set_time_limit(180s)
  (prague, lima) = (settled_snow("Prague", degrees: 180.0), first_snow("Lima"))
  home = open_cabinet([("Prague", prague), ("OSLO", first_snow("Oslo")), ("Lima", lima)])
  file = save_cabinet(home)
  home.close()

  oslo = settled_snow("Oslo")
  tab = open_cabinet([("Kyoto", none), ("Oslo", oslo)], browser: "elsewhere")
  for notice in ["Added 2 globes and skipped 1.", "Added 0 globes and skipped 3."] {
    add_file(tab, file)
    expect tab.is_visible(notice) and in_cabinet(tab) == ["Kyoto", "Oslo", "Prague", "Lima"]
    expect in_cabinet(tab).map(name => stored_snow(tab, name)) == [none, oslo, prague, lima]
  }

  expect not tab.has_text(css(".toasts"), "damaged")
  press(tab, exhibit("Prague"))
  expect tally(tab) == all_on_the_glass and tab.is_visible("Set upright")
}

test "a name that a file repeats is added once, and none picks up snow that was left behind" {
  set_time_limit(120s)
  tab = open_cabinet([], browser: "elsewhere")
  tab.store_file("snow/lima", first_snow("Lima").bytes)
  add_file(tab, `{"snow_globe_cabinet":1,"globes":[{"name":" Lima "},{"name":"LİMA","snow":7}]}`)
  expect tab.is_visible("Added 1 globe and skipped 1.") and in_cabinet(tab) == ["Lima"]
  expect stored_snow(tab, "Lima") is none and not tab.has_text(css(".toasts"), "damaged")
}

test "a file may have no globes, and its names are spelled as typed ones are" {
  set_time_limit(120s)
  tab = open_cabinet([])
  add_file(tab, `{"snow_globe_cabinet":1,"globes":[]}`)
  expect tab.is_visible("Added 0 globes and skipped 0.")
  add_file(
    tab,
    `{"snow_globe_cabinet":1,"globes":[{"name":"  New   York "},{"name":""},{"name":"nowhere"}]}`,
  )
  expect tab.is_visible("Added 2 globes and skipped 1.")
  expect in_cabinet(tab) == ["New York", "Nowhere"]
}

test "a file's tilt may be a billion radians either way, and any other is damage" {
  set_time_limit(120s)
  pargue = settled_snow("Pargue", degrees: 180.0)
  globes = [
    ("Lima", "-1000000000"), ("Oslo", "1000000001"), ("Riga", "-1000000001"), ("Bern", "null"),
  ].map(((name, tilt)) => Entry {
    name,
    snow: as_snow(pargue.replace(`"tilt":3.141592653589793,`, "\"tilt\":{tilt},")),
  })

  tab = open_cabinet([])
  add_file(tab, cabinet_file.write(globes))
  expect tab.is_visible("Added 4 globes and skipped 0.")
  expect tab.is_visible(
    "The snow that was kept in Oslo and 2 others is damaged, so each gets a fresh snowfall."
  )

  lima = globes[0].snow?.json()
  expect lima?.starts_with(`{"tilt":-1000000000,`) == true
  expect globes_in(save_cabinet(tab))
    == [("Lima", lima), ("Oslo", `"damaged"`), ("Riga", `"damaged"`), ("Bern", `"damaged"`)]
}

test "damaged snow in a file costs only that globe its snow" {
  set_time_limit(300s)
  prague = Keepsake.of(settled_globe("Prague", degrees: 180.0))
  damage: Damage = each(
    :one_too_few, :in_a_building, :outside_the_glass, :lying_on_nothing, :two_in_a_cell, :too_heavy,
  )
  (oslo, lima) = (first_snow("Oslo"), first_snow("Lima"))
  tab = open_cabinet([], browser: "elsewhere")
  add_file(tab, cabinet_file.write([
    Entry { name: "Prague", snow: json.encode_raw(damaged(prague, damage)) },
    Entry { name: "OSLO", snow: as_snow(oslo) },
    Entry { name: "Lima", snow: as_snow(lima) },
  ]))
  expect tab.is_visible("Added 3 globes and skipped 0.")
  expect tab.is_visible("The snow that was kept in Prague is damaged, so it gets a fresh snowfall.")
  expect in_cabinet(tab) == ["Prague", "OSLO", "Lima"]
  expect stored_snow(tab, "Oslo") == oslo and stored_snow(tab, "Lima") == lima
  press(tab, exhibit("Prague"))
  expect flakes(tab, "Adrift") > 2200 and tab.is_visible("Turn over")
}

test "damaged snow that isn't JSON doesn't spoil a saved cabinet" {
  set_time_limit(120s)
  tab = open_cabinet(
    [("Oslo", "[oops"), ("Lima", first_snow("Lima")), ("Riga", "")],
    browser: "elsewhere",
  )
  expect globes_in(save_cabinet(tab))
    == [("Oslo", `"damaged"`), ("Lima", first_snow("Lima")), ("Riga", `"damaged"`)]
  expect tab.is_visible(
    "The snow that was kept in Oslo and 1 other is damaged, so each gets a fresh snowfall."
  )
}

test "snow that's a flake short is called damaged, on the page and in a saved cabinet" {
  set_time_limit(120s)
  short = json.encode(damaged(Keepsake.of(Globe("Oslo")), :one_too_few))
  is_from_file = each(true, false)
  tab = open_cabinet([("Lima", first_snow("Lima"))], browser: "elsewhere")
  if is_from_file {
    add_file(tab, cabinet_file.write([Entry { name: "Oslo", snow: as_snow(short) }]))
  } else {
    stock(tab, [("Lima", none), ("Oslo", short)])
    press(tab, "Open the cabinet")
  }

  expect tab.texts(css(".cabinet li:last-child .damaged")) == ["Snow damaged"]
  expect globes_in(save_cabinet(tab)) == [("Lima", first_snow("Lima")), ("Oslo", `"damaged"`)]
  expect tab.is_visible("The snow that was kept in Oslo is damaged, so it gets a fresh snowfall.")
}

test "a postcard, an empty file and half a cabinet are refused, as is a file with no room" {
  set_time_limit(180s)
  good = cabinet_file.write(["Prague", "OSLO", "Lima"].map(name => Entry {
    name,
    snow: as_snow(first_snow(name)),
  }))

  tab = open_page()
  stock(tab, [("Kyoto", none)])
  press(tab, "Save a postcard")
  expect becomes_true(5s, () => not tab.downloads().is_empty())
  press(tab, "Open the cabinet")
  refusal = "That file isn't a cabinet of globes, or it's been cut short, so nothing was added."
  for file in [tab.downloads()[0].body, [], concat([good[..good.size / 2]])] {
    add_file(tab, file)
    expect tab.is_visible(refusal)
    tab.click("Dismiss")
  }

  tab.set_storage_full(true)
  add_file(tab, good)
  expect tab.has_text(
    css(".toasts"),
    "Couldn't add that file's globes, since this browser has no room.",
  )
  expect in_cabinet(tab) == ["Kyoto"] and stored_snow(tab, "Prague") is none
  expect tab.stored(:local, "shelf") == `{"names":["Kyoto"]}`
}

test "a hundred globes outlast a reload, and a trip to another browser" {
  set_time_limit(600s)
  names = List.filled_by(100, n => "Town {n}")
  globes: List<(Text, Text?)> = names.map(name => (name, some(first_snow(name))))
  home = open_cabinet(globes)
  file = save_cabinet(home)
  home.close()

  tab = open_cabinet([], browser: "elsewhere")
  add_file(tab, file)
  expect becomes_true(5s, () => tab.is_visible("Added 100 globes and skipped 0."))
  reload(tab)
  expect on_shelf(tab) == names
  expect globes.all(((name, snow)) => stored_snow(tab, name) == snow)
}
