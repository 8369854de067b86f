fn three_globes() -> List<Entry> {
  [
    Entry { name: "Prague", snow: as_snow(`{"tilt":3,"flakes":[[1,2]]}`) },
    Entry { name: "Oslo", snow: none },
    Entry { name: "Lima", snow: as_snow(`{"tilt":0}`) },
  ]
}

test "a file has the form that README.md gives" {
  expect write(three_globes()).lines() == [
    `{"snow_globe_cabinet":1,"globes":[`,
    `{"name":"Prague","snow":`,
    `{"tilt":3,"flakes":[[1,2]]}`,
    `},`,
    `{"name":"Oslo"},`,
    `{"name":"Lima","snow":`,
    `{"tilt":0}`,
    `}`,
    `]}`,
  ]
}

test "any names come back in order, whatever stands for their snow" (given: List<(Text, Text?)>) {
  globes = given.map(((name, snow)) => Entry { name, snow: snow.map(text => as_snow(text)) })
  expect read(write(globes)) == globes
}

test "a file that an editor has laid out another way is still read" {
  file = write(three_globes())
  for edited in [json.pretty(file), file.replace("\n", "\r\n"), "\u{feff}{file}"] {
    expect read(edited)?.map(entry => entry.name) == ["Prague", "Oslo", "Lima"]
  }
}

test "a file that's cut short anywhere is refused" {
  file = write(three_globes()).trim()
  for size in 0..file.size { expect read(file[..size]) is none }
}

test "JSON that isn't a cabinet is refused" {
  expect read(`{"snow_globe_cabinet":1,"globes":[]}`) == []
  expect read(
    each(
      `[]`,
      `{}`,
      `{"names":["Oslo"]}`,
      `{"globes":[]}`,
      `{"snow_globe_cabinet":1}`,
      `{"snow_globe_cabinet":2,"globes":[]}`,
      `{"snow_globe_cabinet":1,"globes":[{"name":"Oslo"},{"snow":1}]}`,
    )
  ) is none
}

test "snow that's garbled past being JSON spoils no other globe" (garbage: List<u8>) {
  (head, some(tail)) = write(three_globes()).cut_text("[[1,2]]") else panic("Prague has flakes")
  var expected = three_globes()
  expected[0].snow = damaged_snow()
  expect read(concat([head, "?", garbage.filter(byte => byte != '\n'), tail])) == expected
}
