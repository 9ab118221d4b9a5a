import random
import test_tabs { BrowserTab, css, open_tab }
import ./testing/gestures {
  chosen_ink, chosen_rhythm, hand_line, headline, link_to, open_page, scribble_circles,
  scribble_one_loop, strand, swirl,
}
import ./testing/hands { circle, draw, eight }

with test_tabs

test "a plate that was drawn over comes back finished, with its rhythm and sliders" {
  set_time_limit(2m)
  tab = open_page()
  expect tab.is_disabled("Earlier plate") and tab.is_disabled("Later plate")
  tab.click("Eights")
  tab.click("1 : 2")
  tab.type("Twist", "90")
  tab.click("Finish")
  web = strand(tab, 40)

  scribble_one_loop(tab)
  loop_line = hand_line(tab)
  tab.click("Earlier plate")
  expect headline(tab) == "The plate is finished." and strand(tab, 40) == web
  expect chosen_rhythm(tab) == "1 : 2"

  tab.click("Later plate")
  expect hand_line(tab) == loop_line and tab.is_disabled("Later plate")
}

test "the keys go back and forth between plates" {
  tab = open_tab("/")
  opening = hand_line(tab)
  tab.click("Loops")
  tab.press("ctrl+z")
  tab.press("ctrl+z")
  expect hand_line(tab) == opening
  tab.press("ctrl+shift+z")
  expect strand(tab, 0)[0] == Example.loops.stroke().end()
}

test "the keys leave the plates alone while a stroke is being drawn" {
  set_time_limit(2m)
  tab = open_page()
  tab.click("Loops")
  swirl(tab, 0.4, t => circle(2000.0, t))
  tab.press("ctrl+z")
  tab.press("escape")
  tab.pointer_up()
  expect tab.is_enabled("Earlier plate") and tab.is_disabled("Later plate")
}

test "a scribble can still be found after going back from it and watching an example" {
  set_time_limit(2m)
  tab = open_page()
  scribble_one_loop(tab)
  scribbled = hand_line(tab)
  tab.click("Earlier plate")
  tab.click("Loops")
  expect tab.is_enabled("Later plate")
  tab.click("Later plate")
  expect hand_line(tab) == scribbled
}

type Step = make | go_back | go_forward

// Each plate is marked with a length of its own, so the slider tells which is on the table.
fn make_plate(tab: BrowserTab, length: Text) {
  tab.click("Loops")
  tab.type("Length", length)
}

// Goes through the plates from the earliest to the latest.
fn lengths_kept(tab: BrowserTab) -> List<Text> {
  while tab.is_enabled("Earlier plate") { tab.click("Earlier plate") }
  var lengths: List<Text> = [tab.value("Length")]
  while tab.is_enabled("Later plate") {
    tab.click("Later plate")
    lengths.push(tab.value("Length"))
  }

  lengths
}

test "no plate is lost, in whatever order they're made and gone through" {
  set_time_limit(2m)
  var rng = random.new(each(0..3))
  tab = open_tab("/")
  var made: List<Text> = [tab.value("Length")]
  for number in 0..40 {
    match Step.all[rng.below(3)] {
      :make => {
        drawn_over = tab.value("Length")
        length = "{40 + 5 * number}"
        make_plate(tab, length)
        made.push(length)
        tab.press("ctrl+z")
        expect tab.value("Length") == drawn_over
        tab.press("ctrl+shift+z")
      }
      :go_back => tab.press("ctrl+z")
      :go_forward => tab.press("ctrl+shift+z")
    }
  }

  expect lengths_kept(tab).sorted() == made.sorted()
}

test "no plate is lost, however many are made after it" {
  set_time_limit(2m)
  tab = open_tab("/")
  make_plate(tab, "45")
  for _ in 0..60 { tab.click("Eights") }
  expect lengths_kept(tab)[..2] == ["130", "45"]
}

test "each plate comes back in its own ink, on the screen and in a saved file" {
  set_time_limit(2m)
  tab = open_page()
  tab.click("Aurora")
  scribble_circles(tab)
  circles = hand_line(tab)
  tab.visit(link_to(draw(4.0, eight), ink: :ivory))
  tab.click("Earlier plate")
  expect hand_line(tab) == circles and chosen_ink(tab) == "Aurora"
  expect tab.attribute(css(".hand"), "stroke") == "#ffb3d1ff"
  tab.click("Later plate")
  eights = hand_line(tab)
  expect eights != circles and chosen_ink(tab) == "Ivory"

  tab.click("Knots")
  expect chosen_ink(tab) == "Ivory"
  tab.click("Blueprint")
  tab.click("Earlier plate")
  expect hand_line(tab) == eights and chosen_ink(tab) == "Ivory"
  tab.click("Save SVG")
  expect tab.downloads()[0].text().contains(`fill="#f6efdf"`)
}
