import test_tabs { css, role, wait }
import ./helpers {
  exhibit, flakes, in_cabinet, name_field, on_shelf, open_cabinet, open_page, press, reload, stock,
  stored_snow, tally, tally_of, without_snow,
}
import ./keepsake
import ./sessions { settled_globe }

with test_tabs

test "an old shelf can be added to, arranged by keyboard and put right with Undo" {
  set_time_limit(180s)
  house = "Grandma\u{2019}s House"
  tab = open_page(address: "/?name=Kyoto")
  stock(tab, [(house, none), ("Oslo", none), ("Grandma's House", none), ("Lima", none)])
  press(tab, "Keep this globe")
  snow = stored_snow(tab, "Kyoto")
  tab.press_in("Open the cabinet", "enter")
  expect in_cabinet(tab) == ["Kyoto", house, "Oslo", "Lima"]

  tab.focus("Move Lima earlier")
  for _ in 0..2 {
    tab.press("enter")
    wait(100ms)
  }

  expect in_cabinet(tab) == ["Kyoto", "Lima", house, "Oslo"]
  press(tab, "Remove Kyoto")
  expect in_cabinet(tab) == ["Lima", house, "Oslo"]
  press(tab, "Undo")
  expect in_cabinet(tab) == ["Kyoto", "Lima", house, "Oslo"]

  tab.visit("/?name=Oslo")
  wait(300ms)
  expect on_shelf(tab) == ["Kyoto", "Lima", house, "Oslo"]
  expect snow is not none and stored_snow(tab, "Kyoto") == snow
  expect flakes(tab, "Adrift") > 2200
}

test "a globe can be moved later by a button, a drag, a finger or its handle's keys" {
  set_time_limit(180s)
  tab = open_cabinet(without_snow(["Oslo", "Lima", "Riga"]))
  match each("button", "drag", "finger", "keys") {
    "button" => tab.tap("Move Oslo later")
    "drag" => {
      tab.point_at(exhibit("Oslo"), 70.0, 70.0)
      tab.pointer_down()
      for x in [20.0, 100.0] {
        tab.point_at(css(".case"), 150.0 + x, 70.0)
        wait(200ms)
      }

      tab.pointer_up()
    }
    "finger" => {
      tab.finger_down(exhibit("Oslo"), 70.0, 70.0)
      wait(1s)
      tab.finger_move(css(".case"), 250.0, 70.0)
      wait(200ms)
      tab.finger_up()
    }
    else => {
      tab.press_in("Move Oslo", "space")
      tab.press("right")
      tab.press("space")
    }
  }

  wait(300ms)
  expect in_cabinet(tab) == ["Lima", "Oslo", "Riga"]
  reload(tab)
  expect on_shelf(tab) == ["Lima", "Oslo", "Riga"]
}

test "a globe keeps the focus as it's moved to either end" {
  set_time_limit(120s)
  tab = open_cabinet(without_snow(["Oslo", "Lima", "Riga"]))
  for (way, order) in [("later", "Lima Riga Oslo"), ("earlier", "Oslo Lima Riga")] {
    tab.focus("Move Oslo {way}")
    for _ in 0..3 {
      tab.press("enter")
      wait(100ms)
    }

    expect in_cabinet(tab).join(" ") == order and tab.is_focused("Move Oslo {way}")
  }
}

test "Undo is in reach on a phone, for a name of any length, and after the cabinet has closed" {
  set_time_limit(120s)
  name = "w".repeat(1000)
  tab = open_cabinet(without_snow([name, "Oslo"]))
  tab.resize(390, 800)
  tab.press_in("Remove {name}", "enter")
  wait(300ms)
  undo = tab.bounding_box("Undo")
  expect undo.x + undo.width <= 390.0 and undo.y + undo.height <= 800.0

  tab.press("escape")
  tab.press("F8")
  tab.press("enter")
  wait(300ms)
  expect on_shelf(tab) == [name, "Oslo"] and not tab.is_visible(role(:dialog))
}

test "a move that there's no room for is refused, and isn't made later" {
  set_time_limit(120s)
  tab = open_cabinet(without_snow(["Oslo", "Lima", "Riga"]))
  tab.set_storage_full(true)
  press(tab, "Move Oslo later")
  expect tab.is_visible("Couldn't move Oslo, since this browser has no room. Nothing has changed.")
  expect in_cabinet(tab) == ["Oslo", "Lima", "Riga"]
  tab.set_storage_full(false)
  press(tab, "Move Riga earlier")
  expect in_cabinet(tab) == ["Oslo", "Riga", "Lima"]
}

test "choosing a globe closes the cabinet and puts it on show, even if it's there already" {
  set_time_limit(120s)
  oslo = settled_globe("Oslo")
  tab = open_page()
  stock(tab, [("Lima", "[oops"), ("Oslo", keepsake.write(oslo))])
  for _ in 0..2 {
    press(tab, "Open the cabinet")
    expect tab.texts(css(".cabinet li:first-child .damaged")) == ["Snow damaged"]
    expect tab.count(css(".damaged")) == 1
    press(tab, exhibit("Oslo"))
    expect not tab.is_visible(role(:dialog)) and tab.value(name_field) == "Oslo"
    expect tally(tab) == tally_of(oslo)
    press(tab, "Shake")
  }
}

test "an empty cabinet says what it's for, and Escape closes it" {
  set_time_limit(120s)
  tab = open_cabinet([])
  expect tab.is_visible("The globes that you keep will stand here, each with its snow.")
  expect tab.is_visible(role(:dialog))
  tab.press("escape")
  expect not tab.is_visible(role(:dialog)) and tab.is_focused("Open the cabinet")
}

test "a full cabinet shows 18 globes on a desktop, and three to a row on a phone" {
  set_time_limit(180s)
  tab = open_cabinet(without_snow(List.filled_by(100, n => "Town {n} {"w".repeat(n)}".trim())))
  tab.resize(1280, 800)
  case = tab.bounding_box(css(".case"))
  expect case.y >= 0.0 and case.y + case.height <= 800.0
  globes = tab.bounding_boxes(css(".cabinet li"))
  expect globes.count(box => box.y + box.height <= case.y + case.height) >= 18

  // The last globe isn't painted until it's scrolled to, and then needn't wait for the others.
  tab.scroll_by(css(".case"), 0.0, 9000.0)
  wait(300ms)
  expect tab.color_at(css(".cabinet li:last-child canvas"), 64.0, 64.0).a == 255

  tab.resize(390, 800)
  small = tab.bounding_boxes(css(".cabinet li"))
  expect small[2].y == small[0].y and small.all(box => 0.0 <= box.x and box.x + box.width <= 390.0)
  for part in ["html", ".cabinet", ".case"] { expect not tab.overflows_horizontally(css(part)) }
}
