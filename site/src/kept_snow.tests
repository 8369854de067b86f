fn state(file: Kept<Text>, name: Str) -> Kept<Text> { checked(file, name).map(it => it.text) }

test "a check finds damage only in snow that was read, and keeps sound snow's own text" {
  oslo = " {keepsake.write(Globe("Oslo"))}"
  expect state(:found(oslo), "Oslo") == :found(oslo)
  expect state(:found(oslo), "Lima") == :damaged and state(:found("[oops"), "Oslo") == :damaged
  for file in [Kept<Text>.missing, :unread, :damaged] { expect state(file, "Oslo") == file }
}
