import test_tabs { BrowserTab, becomes_true, css, open_tab, wait }
import vectors { vec2 }
import ./spot { Spot, Vector }
import ./testing/gestures {
  finished_circles, frame_shown, hand_line, open_page, open_plate, scribble_one_loop, set_largest,
  shrunken_circles, strand, whole_web,
}
import ./testing/hands { circle, draw }
import ./testing/pictures { Color, Picture }

with test_tabs

// The values of one attribute in a saved file, in order.
fn values_in(svg: Str, name: Str) -> List<Text> {
  svg.split_text(" {name}=\"").list()[1..].map(rest => Text(rest.cut('"').0))
}

fn values_shown(tab: BrowserTab, name: Str) -> List<Text> {
  List.filled_by(tab.count(css(".dry path")), i => {
    tab.attribute(css(".dry path:nth-of-type({i + 1})"), name) else ""
  })
}

test "a plate that's saved early is the one that the pendulums go on to finish" {
  tab = open_tab("/")
  tab.click("3 : 4")
  tab.click("Blueprint")
  tab.click("Save SVG")
  tab.click("Finish")
  [file] = tab.downloads() else panic("there isn't one file")
  svg = file.text()
  expect file.name == "pendulum-plate-3-4.svg"
  expect svg.starts_with(`<svg xmlns="http://www.w3.org/2000/svg"`) and svg.ends_with("</svg>\n")
  expect values_in(svg, "fill") == ["#123a73", "none"]
  expect values_in(svg, "viewBox")[0] == tab.attribute(css(".dry"), "viewBox")
  expect values_in(svg, "d").size == 65
  for name in ["d", "stroke-width", "stroke-opacity"] {
    expect values_in(svg, name) == values_shown(tab, name)
  }

  expect values_in(svg, "stroke").map(color => color + "ff") == values_shown(tab, "stroke")
}

test "an SVG is named for its rhythm, and measures 200 mm each way" {
  tab = finished_circles()
  for button in ["Add a pendulum", "1 : 1 : 2", "Save SVG"] { tab.click(button) }
  [file] = tab.downloads() else panic("there isn't one file")
  expect file.name == "pendulum-plate-1-1-2.svg"
  expect ["width", "height"].all(name => values_in(file.text(), name)[0] == "200mm")
}

test "with Web only, an SVG that's saved halfway has the finished web's lines and no other" {
  set_time_limit(2m)
  tab = shrunken_circles()
  tab.click("Save SVG")
  tab.type("Progress", "500")
  tab.click("Web only")
  tab.click("Save SVG")
  tab.click("Finish")
  [whole, alone] = tab.downloads().map(file => file.text()) else panic("there aren't two files")
  expect values_in(alone, "d").size == 64 and values_in(alone, "d") == values_in(whole, "d")[1..]
  expect values_in(alone, "viewBox")[0] == frame_shown(tab).view_box()
  expect values_in(alone, "viewBox") != values_in(whole, "viewBox")
  for name in ["d", "stroke-width", "stroke-opacity"] {
    expect values_in(alone, name) == values_shown(tab, name)
  }

  expect values_in(alone, "stroke").map(color => color + "ff") == values_shown(tab, "stroke")
}

test "a refused stroke can be saved by itself, even with Web only on" {
  set_time_limit(2m)
  tab = open_page()
  if each(false, true) { tab.click("Web only") }
  scribble_one_loop(tab)
  tab.click("Save SVG")
  file = tab.downloads()[0]
  expect file.name == "scribble.svg"
  expect values_in(file.text(), "d") == values_shown(tab, "d")
  expect values_in(file.text(), "stroke-opacity").map(text => text.to_float()) == [some(1.0)]
}

test "a plate is saved as a large PNG" {
  set_time_limit(2m)
  tab = open_page()
  tab.click("Save PNG")
  expect becomes_true(10s, () => tab.downloads().size == 1)
  file = tab.downloads()[0]
  expect file.name == "pendulum-plate.png" and file.body[1..4] == "PNG".bytes
  expect file.body.be32(16) == 2400 and file.body.be32(20) == 2400

  // Blank paper would pack into far less.
  expect file.body.size > 500_000
}

test "the largest figure begins at the lift, and is whole on the screen and in a saved SVG" {
  set_time_limit(2m)
  tab = finished_circles()
  set_largest(tab)
  lift = hand_line(tab).last()
  if each(false, true) { tab.click("Web only") }
  expect tab.is_visible("No whole-number rhythm is near these speeds.")
  (web, frame) = (whole_web(tab), frame_shown(tab))
  expect web[0] == lift and web.any(spot => spot.x > 18_000)
  expect web.all(spot => frame.holds(spot))

  tab.click("Save SVG")
  svg = tab.downloads()[0].text()
  expect values_in(svg, "viewBox")[0] == frame.view_box()
  expect values_in(svg, "d") == values_shown(tab, "d")
}

// Ivory's paper, its hand's ink, and its web's first.
const paper: Color = [0xf6, 0xef, 0xdf, 255]
const red: Color = [0xc2, 0x45, 0x2d, 255]
const navy: Color = [0x1c, 0x2f, 0x6b, 255]

fn saved_picture(tab: BrowserTab) -> Picture {
  tab.click("Save PNG")
  expect becomes_true(10s, () => tab.downloads().size == 1)
  Picture(tab.downloads()[0].body)
}

// Where the screen's spots should be in the picture.
fn in_pixels(tab: BrowserTab, spots: [Spot]) -> List<Vector> {
  frame = frame_shown(tab)
  corner = vec2(F64(frame.left), F64(frame.top))
  spots.map(spot => (spot.vector() - corner) * 2400.0 / F64(frame.size))
}

fn color_at(picture: Picture, place: Vector) -> Color {
  picture.at(place.x.floor().to_int_clamped(), place.y.floor().to_int_clamped())
}

// Whether most of the places have this ink, laid once on the paper. At others, lines may cross.
fn is_mostly(picture: Picture, places: [Vector], ink: Color, opacity: F64) -> Bool {
  2 * places.count(place => {
    [0, 1, 2].all(i => {
      wanted = F64(ink[i]) * opacity + F64(paper[i]) * (1.0 - opacity)
      F64(color_at(picture, place)[i]).is_near(wanted, 3.0)
    })
  }) > places.size
}

// Checks that every line has its ink, and that the paper is bare from about 10 pixels away.
fn expect_only(picture: Picture, lines: [List<Vector>]) {
  var is_near_ink = List.filled(600 * 600, false)
  for line in lines {
    expect line.all(place => color_at(picture, place) != paper)
    for i in 1..line.size {
      for step in 0..=40 {
        cell = Spot.nearest(line[i - 1].mix(line[i], F64(step) / 40.0) / 4.0)
        for y in cell.y - 2..cell.y + 2 {
          is_near_ink[600 * y + cell.x - 2..600 * y + cell.x + 2].fill(true)
        }
      }
    }
  }

  var strays = 0
  for y in 0..2400 {
    for x in 0..2400 {
      color = picture.at(x, y)
      if color[3] != 255 or (color != paper and not is_near_ink[600 * (y / 4) + x / 4]) {
        strays += 1
      }
    }
  }

  expect strays == 0
}

test "a PNG that's saved early has the finished plate's lines, in its frame and its inks" {
  set_time_limit(3m)
  tab = open_plate(
    draw(4.0, t => circle(1400.0, t) + circle(800.0, -1.7 * t) + vec2(-2000.0, 1000.0))
  )
  tab.type("Length", "40")
  picture = saved_picture(tab)
  tab.click("Finish")
  hand = in_pixels(tab, hand_line(tab))
  web = List.filled_by(64, index => in_pixels(tab, strand(tab, index)))
  expect_only(picture, [hand] + web)
  expect is_mostly(picture, hand, red, 0.4) and is_mostly(picture, web[0], navy, 0.92)
}

test "a PNG has all of the largest figure that can be set" {
  set_time_limit(3m)
  tab = finished_circles()
  set_largest(tab)
  tab.type("Length", "40")
  web = List.filled_by(64, index => in_pixels(tab, strand(tab, index)))
  expect_only(saved_picture(tab), [in_pixels(tab, hand_line(tab))] + web)
}

test "with Web only, a PNG has the web in its own frame, and no part of the scribble" {
  set_time_limit(3m)
  tab = shrunken_circles()
  tab.type("Length", "40")
  tab.click("Web only")
  expect_only(saved_picture(tab), List.filled_by(64, index => in_pixels(tab, strand(tab, index))))
}

test "a refused stroke's PNG has that stroke alone, at full strength and its own width" {
  set_time_limit(3m)
  tab = open_plate(draw(0.5, t => vec2(6000.0 * t - 4000.0, -2500.0)))
  wait(2s)
  picture = saved_picture(tab)
  expect_only(picture, [in_pixels(tab, hand_line(tab))])

  // The line is 5.3 pixels wide, along the top of row 600.
  column = List.filled_by(8, i => picture.at(600, 596 + i))
  expect column[2..6] == [red, red, red, red] and column[0] == paper and column[7] == paper
}
