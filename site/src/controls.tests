import test_tabs { BrowserTab, css, open_tab, role, wait }
import ./spot { Vector }
import ./testing/gestures { chosen_ink, strand }

with test_tabs

fn last_step(tab: BrowserTab) -> Vector {
  spots = strand(tab, 63)
  spots[spots.size - 1].vector() - spots[spots.size - 12].vector()
}

test "each slider has its range" {
  tab = open_tab("/")
  (slider, ends) =
    each(("Length", ["40", "300"]), ("Drift", ["0", "200"]), ("Twist", ["-180", "180"]))
  expect [tab.attribute(slider, "min") else "", tab.attribute(slider, "max") else ""] == ends
}

test "length sets how many beats are drawn" {
  tab = open_tab("/")
  tab.click("Finish")
  tab.type("Length", each("40", "300"))
  beats = tab.value("Length").to_int() else 0
  expect tab.texts(css(".reading"))[0] == "{beats} beats"

  // There are 96 pieces to a beat, shared between 64 strands.
  expect strand(tab, 63).size == beats * 96 / 64 + 1
}

test "half a turn of twist sends the end of the line the opposite way" {
  tab = open_tab("/")
  tab.click("Finish")
  tab.type("Twist", "0")
  plain = last_step(tab)
  tab.type("Twist", "-180")
  expect tab.texts(css(".reading")) == ["130 beats", "80%", "-180°"]
  expect (last_step(tab) + plain).length() < 0.05 * plain.length()
}

test "drift redraws the web, and the next plate starts afresh" {
  tab = open_tab("/")
  tab.click("Finish")
  before = strand(tab, 30)
  tab.type("Drift", "200")
  expect strand(tab, 30) != before and strand(tab, 0)[0] == Example.pretzel.stroke().end()
  expect tab.texts(css(".reading")) == ["130 beats", "200%", "20°"]
  tab.click("Loops")
  expect tab.texts(css(".reading")) == ["130 beats", "80%", "20°"]
}

test "another ink recolors the same lines" {
  tab = open_tab("/")
  before = strand(tab, 0)
  tab.click("Ivory")
  expect chosen_ink(tab) == "Ivory"
  expect tab.attribute(css(".hand"), "stroke") == "#c2452dff"
  expect tab.attribute(css(".dry path:nth-of-type(2)"), "stroke") == "#1c2f6bff"
  expect strand(tab, 0) == before
}

test "a slider's tip is shown to someone who tabs to it" {
  tab = open_tab("/")
  tab.focus("Drift")
  tab.press("tab")
  wait(1s)
  expect tab.texts(role(:tooltip)) == ["How far the figure turns while it's drawn."]
}
