import test_tabs { wait }
import ./helpers { base_side, name_field, open_page }

with test_tabs

test "holding an arrow key tilts the globe that way" {
  set_time_limit(120s)
  tab = open_page()
  tab.key_down("left")
  for _ in 0..5 { tab.key_repeat("left") }
  tab.key_up("left")
  wait(2s)
  expect base_side(tab) == "right"
}

test "a letter works once however long it's held, and not while a name is being typed" {
  set_time_limit(120s)
  tab = open_page()
  tab.key_down("u")
  tab.key_repeat("u")
  tab.key_up("u")
  tab.press("c")
  expect tab.is_visible("Set upright") and tab.is_checked("Show the currents")
  tab.type(name_field, "cusp")
  expect tab.is_visible("Set upright") and tab.is_checked("Show the currents")
}
