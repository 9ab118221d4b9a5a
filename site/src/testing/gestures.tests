// Draws on the page's paper as a person would, and reads the ink back.
import test_tabs { BrowserTab, css, open_tab, role, wait }
import ../frame { Frame }
import ../ink { Ink }
import ../link
import ../plate { Plate }
import ../sliders { Settings }
import ../spot { Spot, Vector, mean }
import ../stroke { Stroke }
import ./hands { circle, eight, middle, steady_circles }

// These tests run in Chromium, where each frame is costly.
pub fn open_page() -> BrowserTab {
  tab = open_tab("/")
  tab.set_frame_rate(5)
  tab
}

pub fn link_to(stroke: Stroke, ink: Ink = :ivory, settings: Settings? = none) -> Text {
  var plate = Plate(stroke, ink: ink)
  plate.set(settings else plate.settings)
  "/#" + link.encode(plate)
}

// A link shows a long stroke's plate much sooner than drawing it would.
pub fn open_plate(stroke: Stroke) -> BrowserTab {
  tab = open_tab(link_to(stroke))
  tab.set_frame_rate(5)
  tab
}

// Presses Copy link, and opens what was copied in another browser.
pub fn open_copied_link(tab: BrowserTab) -> BrowserTab {
  tab.click("Copy link")
  (_, some(plate)) = (tab.copied() else "").cut('#') else panic("no link was copied")
  open_tab("/#{plate}", browser: "friend")
}

pub fn paper() -> Text { css("#paper") }

pub fn point_at(tab: BrowserTab, place: Vector) { tab.point_at(paper(), place.x, place.y) }

// Puts the pen down and follows a path round the middle of the sheet, without letting go.
pub fn swirl(tab: BrowserTab, seconds: F64, path: fn(F64) -> Vector) {
  point_at(tab, middle + path(0.0))
  tab.pointer_down()
  for i in 1..=(seconds / 0.04).round().to_int_clamped() {
    wait(40ms)
    point_at(tab, middle + path(F64(i) * 0.04))
  }
}

pub fn scribble(tab: BrowserTab, seconds: F64, path: fn(F64) -> Vector) {
  swirl(tab, seconds, path)
  tab.pointer_up()
}

// A figure eight at one loop a second, which is let go at the far right of the sheet.
pub fn scribble_eight(tab: BrowserTab) { scribble(tab, 3.24, eight) }

// Five circles, 50% wide, at 1.3 a second.
pub fn scribble_circles(tab: BrowserTab) { scribble(tab, 5.0 / 1.3, t => circle(2500.0, 1.3 * t)) }

// One loop is too few to fit.
pub fn scribble_one_loop(tab: BrowserTab) { scribble(tab, 1.0, t => circle(2000.0, t)) }

pub fn headline(tab: BrowserTab) -> Text { tab.texts(css("header [role=status] strong")).join("") }

pub fn chosen_ink(tab: BrowserTab) -> Text { tab.texts(css(".inks [aria-pressed=true]")).join("") }

// The points of an SVG path's data, with its curves' control points among them.
pub fn spots_in(data: Str) -> List<Spot> {
  var spots = List<Spot>()
  for word in data.replace("M", "").replace("Q", "").replace("L", "").split(' ') {
    (x, some(y)) = word.cut(',') else continue
    spots.push(Spot { x: x.to_int() else panic("no x"), y: y.to_int() else panic("no y") })
  }

  spots
}

pub fn hand_line(tab: BrowserTab) -> List<Spot> {
  spots_in(tab.attribute(css(".hand"), "d") else "")
}

pub fn shows_hand(tab: BrowserTab) -> Bool { tab.count(css(".hand")) > 0 }

// The hand's line, if it's there, is the first path in the dry ink, and the strands follow it.
pub fn strand(tab: BrowserTab, index: Int) -> List<Spot> {
  first = if shows_hand(tab) { 2 } else { 1 }
  spots_in(tab.attribute(css(".dry path:nth-of-type({first + index})"), "d") else "")
}

// Finishes the plate, and checks that it has these speeds in hertz and sizes in percent, that this
// rhythm is offered first, and that the web runs from the lift to the middle of the sheet.
pub fn expect_figure(tab: BrowserTab, pendulums: [(F64, F64)], rhythm: Str) {
  expect not tab.is_disabled("Finish")
  tab.click("Finish")
  expect tab.count(css(".rack .pendulum")) == pendulums.size
  for index, (hertz, size) in pendulums {
    expect readings(tab, index)[0].is_near(hertz, 0.02 * hertz)
    expect readings(tab, index)[1].is_near(size, 3.0)
  }

  expect rhythms(tab)[1] == rhythm
  expect strand(tab, 0)[0] == hand_line(tab).last()
  core = strand(tab, 62) + strand(tab, 63)
  expect (mean(core.map(spot => spot.vector())) - middle).length() < 200.0
}

pub fn manners(tab: BrowserTab) -> List<Text> { tab.texts(css(".rack .manner")) }

// What the pendulums show for one of their numbers, such as "speed".
pub fn numbers(tab: BrowserTab, name: Str) -> List<Text> {
  List.filled_by(manners(tab).size, index => tab.value("Pendulum {index + 1} {name}"))
}

// All that each pendulum shows, as in "Clockwise, 1.00 Hz, 50%, 0°".
pub fn rack(tab: BrowserTab) -> List<Text> {
  columns = [manners(tab), numbers(tab, "speed"), numbers(tab, "size"), numbers(tab, "timing")]
  List.filled_by(columns[0].size, index => columns.map(column => column[index]).join(", "))
}

// The readings of one pendulum, without their units.
pub fn readings(tab: BrowserTab, index: Int) -> List<F64> {
  ["speed", "size", "timing"].map(name => {
    text = tab.value("Pendulum {index + 1} {name}")
    text.replace(" Hz", "").replace("%", "").replace("°", "").to_float() else panic("no number")
  })
}

// Types into a field such as "1 speed", which is the first pendulum's.
pub fn set(tab: BrowserTab, field: Str, text: Str) {
  tab.type("Pendulum {field}", text)
  tab.press("enter")
}

pub fn set_manner(tab: BrowserTab, number: Int, manner: Str) {
  tab.click("Pendulum {number} manner")
  tab.click(role(:option, manner))
}

// Sets all of a pendulum, from its manner, speed, size and timing.
pub fn set_whole(tab: BrowserTab, number: Int, texts: [Str; 4]) {
  set_manner(tab, number, texts[0])
  for i, name in ["speed", "size", "timing"] { set(tab, "{number} {name}", texts[i + 1]) }
}

pub fn finished_circles() -> BrowserTab {
  tab = open_plate(steady_circles())
  tab.click("Finish")
  tab
}

// The circles reach far outside this web.
pub fn shrunken_circles() -> BrowserTab {
  tab = finished_circles()
  for number in 1..=2 { set(tab, "{number} size", "20") }
  tab
}

// The largest figure that there is, with its speeds as far apart as they can be.
pub fn set_largest(tab: BrowserTab) {
  tab.click("Add a pendulum")
  for i, speed in ["0.10", "0.10", "8.00"] {
    set_whole(tab, i + 1, ["Clockwise", speed, "100", "0"])
  }
}

pub fn frame_shown(tab: BrowserTab) -> Frame {
  view_box = tab.attribute(css(".dry"), "viewBox") else ""
  [left, top, size, _] =
    view_box.split(' ').list().map(word => word.to_int() else 0) else panic("no frame")
  Frame { left, top, size }
}

pub fn rhythms(tab: BrowserTab) -> List<Text> { tab.texts(css(".choices button")) }

pub fn chosen_rhythm(tab: BrowserTab) -> Text {
  tab.texts(css(".choices [aria-pressed=true]")).join("")
}

// Every spot of the finished web.
pub fn whole_web(tab: BrowserTab) -> List<Spot> {
  List.filled_by(64, index => strand(tab, index)).flat_map(spots => spots)
}

// What the page shows of a plate. The examples all have different readings.
pub data Look {
  pendulums: List<Text>,
  rhythm: Text,
  sliders: List<Text>,
  ink: Text,
  is_web_only: Bool,
}

pub fn look_of(tab: BrowserTab) -> Look {
  Look {
    pendulums: rack(tab),
    rhythm: chosen_rhythm(tab),
    sliders: tab.texts(css(".reading")),
    ink: chosen_ink(tab),
    is_web_only: tab.is_checked("Web only"),
  }
}
