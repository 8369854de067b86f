// Saves the cabinet as a file, and adds the globes from one.
import browser
import json { RawJson }
import ./cabinet_file { Entry, damaged_snow }
import ./errands
import ./keepsake { Keepsake }
import ./kept_names
import ./kept_snow { checked }
import ./messages
import ./names { engraved }
import ./safekeeping { Arrival, bring_in }
import ./snow_files { key_of }

const file_name = "Snow globe cabinet.json"

pub action save() {
  overlap if running

  _ = await errands.carry_out(() => await save_now())
}

fn save_now() {
  var globes = List<Entry>()
  for name in copy kept_names.spellings {
    snow: RawJson? = match checked(await snow_files.read(key_of(name)), name) {
      :missing => none
      :unread => return messages.cabinet_not_saved(name)
      :damaged => damaged_snow()
      :found(sound) => cabinet_file.as_snow(sound.text)
    }

    globes.push(Entry { name, snow })
  }

  Files.download(File([cabinet_file.write(globes)], file_name, type: "application/json"))
  report_damage(globes)
}

// Checking the snow is the slow part, so that's done before other changes are held up. The button
// looks busy for as long as this is running.
pub action add_from(file: File) {
  queue if running

  bytes = await Files.read_bytes(file) else return messages.file_unread()
  var globes = cabinet_file.read(bytes) else return messages.not_a_cabinet()
  for edit entry in globes {
    entry.name = engraved(entry.name)
    snow = entry.snow else continue
    entry.snow = match keepsake.read(snow.text(), entry.name) {
      some(globe) => json.encode_raw(Keepsake.of(globe))
      none => damaged_snow()
    }

    // A large file takes seconds, and the page can only paint and answer while this waits.
    await sleep(1ms)
  }

  _ = await errands.carry_out(() => await add_now(globes))
}

fn add_now(offered: [Entry]) {
  var after = copy kept_names.list
  after.add_last(offered.map(it => it.name))
  names = after.names[kept_names.list.names.size..]
  fresh = names.filter_map(name => offered.first_where(it => it.name == name))
  arrivals = fresh.map(entry => Arrival {
    name: entry.name,
    order: if entry.snow is some(raw) { :write(raw.text()) } else { :delete },
  })

  is_added = names.is_empty() or await bring_in(arrivals, it => it.add_last(names))
  if not is_added { return messages.no_room("add that file's globes") }
  messages.globes_added(fresh.size, offered.size - fresh.size)
  report_damage(fresh)
}

fn report_damage(globes: [Entry]) {
  messages.snow_damaged(globes.filter(it => it.snow == damaged_snow()).map(it => it.name))
}
