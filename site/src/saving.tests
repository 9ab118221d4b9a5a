import test_tabs { BrowserTab, becomes_true, css, open_tab }
import ./testing/gestures {
  finished_circles, frame_shown, hand_line, open_page, scribble_one_loop, set_largest,
  shrunken_circles, whole_web,
}

with test_tabs

// The values of one attribute in a saved file, in order.
fn values_in(svg: Str, name: Str) -> List<Text> {
  svg.split_text(" {name}=\"").list()[1..].map(rest => Text(rest.cut('"').0))
}

fn values_shown(tab: BrowserTab, name: Str) -> List<Text> {
  List.filled_by(tab.count(css(".dry path")), i => {
    tab.attribute(css(".dry path:nth-of-type({i + 1})"), name) else ""
  })
}

test "a plate that's saved early is the one that the pendulums go on to finish" {
  tab = open_tab("/")
  tab.click("3 : 4")
  tab.click("Blueprint")
  tab.click("Save SVG")
  tab.click("Finish")
  [file] = tab.downloads() else panic("there isn't one file")
  svg = file.text()
  expect file.name == "pendulum-plate-3-4.svg"
  expect svg.starts_with(`<svg xmlns="http://www.w3.org/2000/svg"`) and svg.ends_with("</svg>\n")
  expect values_in(svg, "fill") == ["#123a73", "none"]
  expect values_in(svg, "viewBox")[0] == tab.attribute(css(".dry"), "viewBox")
  expect values_in(svg, "d").size == 65
  for name in ["d", "stroke-width", "stroke-opacity"] {
    expect values_in(svg, name) == values_shown(tab, name)
  }

  expect values_in(svg, "stroke").map(color => color + "ff") == values_shown(tab, "stroke")
}

test "an SVG is named for its rhythm, and measures 200 mm each way" {
  tab = finished_circles()
  for button in ["Add a pendulum", "1 : 1 : 2", "Save SVG"] { tab.click(button) }
  [file] = tab.downloads() else panic("there isn't one file")
  expect file.name == "pendulum-plate-1-1-2.svg"
  expect ["width", "height"].all(name => values_in(file.text(), name)[0] == "200mm")
}

test "with Web only, an SVG that's saved halfway has the finished web's lines and no other" {
  set_time_limit(2m)
  tab = shrunken_circles()
  tab.click("Save SVG")
  tab.type("Progress", "500")
  tab.click("Web only")
  tab.click("Save SVG")
  tab.click("Finish")
  [whole, alone] = tab.downloads().map(file => file.text()) else panic("there aren't two files")
  expect values_in(alone, "d").size == 64 and values_in(alone, "d") == values_in(whole, "d")[1..]
  expect values_in(alone, "viewBox")[0] == frame_shown(tab).view_box()
  expect values_in(alone, "viewBox") != values_in(whole, "viewBox")
  for name in ["d", "stroke-width", "stroke-opacity"] {
    expect values_in(alone, name) == values_shown(tab, name)
  }

  expect values_in(alone, "stroke").map(color => color + "ff") == values_shown(tab, "stroke")
}

test "a refused stroke can be saved by itself, even with Web only on" {
  set_time_limit(2m)
  tab = open_page()
  if each(false, true) { tab.click("Web only") }
  scribble_one_loop(tab)
  tab.click("Save SVG")
  file = tab.downloads()[0]
  expect file.name == "scribble.svg"
  expect values_in(file.text(), "d") == values_shown(tab, "d")
  expect values_in(file.text(), "stroke-opacity").map(text => text.to_float()) == [some(1.0)]
}

test "a plate is saved as a large PNG" {
  set_time_limit(2m)
  tab = open_page()
  tab.click("Save PNG")
  expect becomes_true(10s, () => tab.downloads().size == 1)
  file = tab.downloads()[0]
  expect file.name == "pendulum-plate.png" and file.body[1..4] == "PNG".bytes
  expect file.body.be32(16) == 2400 and file.body.be32(20) == 2400

  // Blank paper would pack into far less.
  expect file.body.size > 500_000
}

test "the largest figure begins at the lift, and is whole on the screen and in a saved SVG" {
  set_time_limit(2m)
  tab = finished_circles()
  set_largest(tab)
  lift = hand_line(tab).last()
  if each(false, true) { tab.click("Web only") }
  expect tab.is_visible("No whole-number rhythm is near these speeds.")
  (web, frame) = (whole_web(tab), frame_shown(tab))
  expect web[0] == lift and web.any(spot => spot.x > 18_000)
  expect web.all(spot => frame.holds(spot))

  tab.click("Save SVG")
  svg = tab.downloads()[0].text()
  expect values_in(svg, "viewBox")[0] == frame.view_box()
  expect values_in(svg, "d") == values_shown(tab, "d")
}
