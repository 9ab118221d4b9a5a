// The page as a whole. The paper stays in view, and the controls stay within reach.
import test_tabs { BrowserTab, css, open_blank_tab, open_tab, role, wait }
import ./testing/gestures {
  hand_line, headline, link_to, open_page, paper, scribble, scribble_one_loop, shows_hand, strand,
  swirl,
}
import ./testing/hands { circle, eight, steady_circles }

with test_tabs

// A narrow window is a phone's.
fn open_circles(width: Int) -> BrowserTab {
  tab = open_blank_tab()
  if width < 500 { tab.add_touch_screen() }
  tab.resize(width, 800)
  tab.visit(link_to(steady_circles()))
  tab.set_frame_rate(5)
  tab.click("Finish")
  tab
}

// All of the paper is in the window, and so is the target, beside it or below.
fn expect_in_view(tab: BrowserTab, target: Str) {
  (sheet, box) = (tab.bounding_box(paper()), tab.bounding_box(target))
  expect [sheet, box].all(it => it.y >= -0.5 and it.y + it.height <= 800.5)
  expect not box.overlaps(sheet)
}

test "a finger drags a size on a phone, with the whole paper in view and nothing drawn on it" {
  set_time_limit(2m)
  tab = open_circles(390)
  field = "Pendulum 2 size"
  tab.scroll_by(css(".transport"), 0.0, each(150.0, 400.0))
  hand = hand_line(tab)
  tab.finger_down(field, 40.0, 10.0)
  for (x, size) in [(10.0, "35%"), (-20.0, "20%")] {
    before = strand(tab, 20)
    tab.finger_move(field, x, 10.0)
    expect tab.value(field) == size and strand(tab, 20) != before
    expect_in_view(tab, field)
  }

  // It may stray onto the paper.
  tab.finger_move(field, -20.0, -300.0)
  tab.finger_up()
  expect tab.value(field) == "20%" and not tab.is_focused(field)
  expect hand_line(tab) == hand and headline(tab) == "The plate is finished."

  scribble_one_loop(tab)
  expect headline(tab) == "Too little repetition to fit." and hand_line(tab).size > 25
  expect_in_view(tab, css("#status"))
  expect tab.count(css(".rack :is(button, input)")) == 0
}

test "a finger on a number can still scroll the page, or tap to type" {
  set_time_limit(2m)
  tab = open_circles(390)
  field = "Pendulum 1 speed"
  tab.scroll_by(css(".transport"), 0.0, 150.0)
  top = tab.bounding_box(field).y
  tab.finger_down(field, 30.0, 10.0)
  tab.finger_move(field, 30.0, -70.0)
  tab.finger_up()
  expect tab.bounding_box(field).y < top - 30.0 and tab.is_disabled("Back to my hand")
  tab.tap(field)
  for key in ["2", "enter"] { tab.press(key) }
  expect tab.value(field) == "2.00 Hz"
}

test "the keyboard reaches all that can be set, and nothing covers the paper meanwhile" {
  set_time_limit(2m)
  tab = open_circles(each(390, 1280))
  tab.click("Add a pendulum")
  expect not tab.overflows_horizontally(css("html, .dial input, .manner"))
  tab.focus("Copy link")
  while not tab.is_focused("Back to my hand") { tab.press("shift+tab") }
  for number in reverse 1..=3 {
    tab.press("shift+tab")
    expect tab.is_focused("Remove pendulum {number}")
    for name in ["timing", "size", "speed", "manner"] {
      tab.press("shift+tab")
      wait(1s)
      expect tab.is_focused("Pendulum {number} {name}")
      expect_in_view(tab, "Pendulum {number} {name}")
      if name == "manner" { continue }
      expect_in_view(tab, role(:tooltip))
      for key in ["x", "enter"] { tab.press(key) }
      expect_in_view(tab, css(".hint .refused"))
      expect not tab.is_visible(role(:tooltip))

      // Tips come back once something has been set.
      tab.press("up")
    }

    tab.press("enter")
    expect_in_view(tab, css("[role=listbox]"))
    for key in ["home", "enter"] { tab.press(key) }
  }

  expect tab.texts(css(".manner")) == ["Clockwise", "Clockwise", "Clockwise"]
}

test "the manners don't cover the paper when they open at the foot of a phone's screen" {
  set_time_limit(2m)
  tab = open_circles(390)
  tab.tap("Pendulum 1 manner")
  expect_in_view(tab, css("[role=listbox]"))
}

test "one number's tip doesn't keep the mouse from the next" {
  set_time_limit(2m)
  tab = open_circles(1280)
  tab.hover("Pendulum 1 speed")
  wait(1s)
  expect tab.bounding_box(role(:tooltip)).overlaps(tab.bounding_box("Pendulum 1 size"))
  tab.point_at("Pendulum 1 size", 30.0, 10.0)
  tab.pointer_down()
  tab.pointer_up()
  expect tab.is_focused("Pendulum 1 size")
}

test "a tip doesn't hide the range, when Tab leaves a number that was refused" {
  set_time_limit(2m)
  tab = open_circles(1280)
  size = each("30", "0")
  tab.type("Pendulum 1 size", size)
  tab.press("tab")
  wait(1s)
  expect tab.is_visible(role(:tooltip)) == (size == "30")
}

test "on a phone, a tap or the space bar switches Web only once, and does nothing else" {
  set_time_limit(2m)
  tab = open_circles(390)
  tab.scroll_by(css(".transport"), 0.0, 1000.0)
  (box, screen) = (tab.bounding_box("Web only"), tab.texts(css("main")))
  tab.tap(each("Web only", css(".inks label")))
  expect tab.is_checked("Web only") and not shows_hand(tab)
  expect tab.bounding_box("Web only") == box and tab.texts(css("main")) == screen
  expect not tab.overflows_horizontally(css("html"))

  tab.focus("Aurora")
  tab.press("tab")
  expect tab.is_focused("Web only")
  tab.press("space")
  expect not tab.is_checked("Web only") and shows_hand(tab)
  expect tab.bounding_box("Web only") == box and tab.texts(css("main")) == screen
  expect_in_view(tab, "Web only")
}

test "at 1280 by 800, the switch and the buttons that save are in view without scrolling" {
  set_time_limit(2m)
  tab = open_tab("/")
  tab.set_frame_rate(5)
  for button in ["Finish", "Web only", "Add a pendulum", "Loops"] {
    tab.click(button)
    expect tab.bounding_box(css("main")).y == 0.0
    for target in ["Web only", "Save SVG", "Save PNG", "Copy link"] { expect_in_view(tab, target) }
  }
}

test "the page fits a phone, a tablet and a laptop, with all of the paper on the first screen" {
  set_time_limit(2m)
  (width, height) = each((340, 640), (390, 800), (900, 1100), (1366, 650))
  tab = open_page()
  tab.resize(width, height)
  expect not tab.overflows_horizontally(css("html"))
  box = tab.bounding_box(paper())
  expect box.width.is_near(box.height, 1.0) and box.y + box.height <= F64(height)
}

test "the status never moves the paper from under the pen" {
  set_time_limit(2m)
  tab = open_page()
  tab.resize(each(340, 390), 800)
  box = tab.bounding_box(paper())
  swirl(tab, 0.4, t => circle(2000.0, t))
  expect tab.bounding_box(paper()) == box
  tab.pointer_up()
  expect tab.bounding_box(paper()) == box
}

test "every tip can be reached by the keyboard" {
  set_time_limit(2m)
  tab = open_page()
  tips = tab.count(css("[data-tip]"))
  focusable = ":is(button, input, [tabindex='0'])[data-tip]"
  expect tips > 10 and tab.count(css("{focusable}, [data-tip]:has(> {focusable})")) == tips
}

test "README.md's first plate is made and saved as it says, from a scribble or the example" {
  set_time_limit(2m)
  tab = open_page()
  if each(false, true) { tab.click("Eights") } else { scribble(tab, 4.5, eight) }
  for button in ["Finish", "1 : 2", "Aurora", "Save SVG"] { tab.click(button) }
  expect tab.downloads().map(file => file.name) == ["pendulum-plate-1-2.svg"]
}

test "the page survives random use" {
  set_time_limit(3m)
  open_page().run_random_steps(40)
}
