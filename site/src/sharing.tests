import test_tabs { becomes_true }
import ./helpers { open_page, type_name }

with test_tabs

test "the link and the postcard are of the city that's on show" {
  set_time_limit(120s)
  tab = open_page()
  type_name(tab, "Prague")
  tab.click("Copy a link")
  expect tab.copied()?.ends_with("/?name=Prague") == true
  expect tab.is_visible("Copied. Whoever opens it gets this same city.")

  tab.click("Save a postcard")
  expect becomes_true(5s, () => not tab.downloads().is_empty())
  [card] = tab.downloads() else panic("there should be just one postcard")
  expect card.name == "Greetings from Prague.png"

  // A PNG's header gives its width and height.
  expect card.body.be32(16) == 1800 and card.body.be32(20) == 1200
}
