// The file that takes a cabinet to another browser. README.md gives its form.
import json { Json, RawJson }

// The snow isn't checked here, so that whatever is wrong with it spoils only its own globe.
pub data Entry { name: Text, snow: RawJson? }
pub Entry is Json

data Contents { snow_globe_cabinet: Int, globes: List<Entry> }
Contents is Json { is_saved = true }

const version = 1
const before_snow = `"snow":`

// This stands in for snow that's damaged.
pub fn damaged_snow() -> RawJson { json.encode_raw("damaged") }

// Anything that isn't JSON would spoil the file around it.
pub fn as_snow(text: Str) -> RawJson { RawJson.read_json(text) else damaged_snow() }

// Each globe's snow has a line to itself.
pub fn write(globes: [Entry]) -> Text {
  entries = globes.map(entry => {
    snow = if entry.snow is some(raw) { ",{before_snow}\n{raw.text()}\n" } else { "" }
    "\{\"name\":{json.quote(entry.name)}{snow}}"
  })

  "\{\"snow_globe_cabinet\":{version},\"globes\":[\n{entries.join(",\n")}\n]}\n"
}

// This is none if the file isn't a whole cabinet.
pub fn read(file: [u8]) -> List<Entry>? { decode(file) else decode(without_garbled_snow(file)) }

fn decode(file: [u8]) -> List<Entry>? {
  contents = json.decode<Contents>(file) catch _ { return none }
  if contents.snow_globe_cabinet == version { contents.globes } else { none }
}

fn without_garbled_snow(file: [u8]) -> List<u8> {
  var mended = List<u8>(), is_snow = false
  for line in file.split('\n') {
    if is_snow { mended.extend(as_snow(line.utf8() else "").text()) } else { mended.extend(line) }
    mended.push('\n')
    is_snow = line.trim().ends_with(before_snow)
  }

  mended
}
