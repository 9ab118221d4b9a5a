// Compares a saved PNG's pixels with the lines on the screen.
import test_tabs { BrowserTab, becomes_true, wait }
import vectors { vec2 }
import ./spot { Spot, Vector }
import ./testing/gestures {
  finished_circles, frame_shown, hand_line, open_plate, set_largest, shrunken_circles, strand,
}
import ./testing/hands { circle, draw }
import ./testing/pictures { Color, Picture }

with test_tabs

// Ivory's paper, its hand's ink, and its web's first.
const paper: Color = [0xf6, 0xef, 0xdf, 255]
const red: Color = [0xc2, 0x45, 0x2d, 255]
const navy: Color = [0x1c, 0x2f, 0x6b, 255]

fn save_png(tab: BrowserTab) -> Picture {
  tab.click("Save PNG")
  expect becomes_true(10s, () => tab.downloads().size == 1)
  Picture(tab.downloads()[0].body)
}

// Where the screen's spots should be in the picture.
fn in_pixels(tab: BrowserTab, spots: [Spot]) -> List<Vector> {
  frame = frame_shown(tab)
  corner = vec2(F64(frame.left), F64(frame.top))
  spots.map(spot => (spot.vector() - corner) * 2400.0 / F64(frame.size))
}

fn color_at(picture: Picture, place: Vector) -> Color {
  picture.at(place.x.floor().to_int_clamped(), place.y.floor().to_int_clamped())
}

// Whether most of the places have this ink, laid once on the paper. At others, lines may cross.
fn is_mostly(picture: Picture, places: [Vector], ink: Color, opacity: F64) -> Bool {
  2 * places.count(place => {
    [0, 1, 2].all(i => {
      wanted = F64(ink[i]) * opacity + F64(paper[i]) * (1.0 - opacity)
      F64(color_at(picture, place)[i]).is_near(wanted, 3.0)
    })
  }) > places.size
}

// Checks that every line has its ink, and that the paper is bare from about 10 pixels away.
fn expect_only(picture: Picture, lines: [List<Vector>]) {
  var is_near_ink = List.filled(600 * 600, false)
  for line in lines {
    expect line.all(place => color_at(picture, place) != paper)
    for i in 1..line.size {
      for step in 0..=40 {
        cell = Spot.nearest(line[i - 1].mix(line[i], F64(step) / 40.0) / 4.0)
        for y in cell.y - 2..cell.y + 2 {
          is_near_ink[600 * y + cell.x - 2..600 * y + cell.x + 2].fill(true)
        }
      }
    }
  }

  var strays = 0
  for y in 0..2400 {
    for x in 0..2400 {
      color = picture.at(x, y)
      if color[3] != 255 or (color != paper and not is_near_ink[600 * (y / 4) + x / 4]) {
        strays += 1
      }
    }
  }

  expect strays == 0
}

test "a PNG that's saved early has the finished plate's lines, in its frame and its inks" {
  set_time_limit(3m)
  tab = open_plate(
    draw(4.0, t => circle(1400.0, t) + circle(800.0, -1.7 * t) + vec2(-2000.0, 1000.0))
  )
  tab.type("Length", "40")
  picture = save_png(tab)
  tab.click("Finish")
  hand = in_pixels(tab, hand_line(tab))
  web = List.filled_by(64, index => in_pixels(tab, strand(tab, index)))
  expect_only(picture, [hand] + web)
  expect is_mostly(picture, hand, red, 0.4) and is_mostly(picture, web[0], navy, 0.92)
}

test "a PNG has all of the largest figure that can be set" {
  set_time_limit(3m)
  tab = finished_circles()
  set_largest(tab)
  tab.type("Length", "40")
  web = List.filled_by(64, index => in_pixels(tab, strand(tab, index)))
  expect_only(save_png(tab), [in_pixels(tab, hand_line(tab))] + web)
}

test "with Web only, a PNG has the web in its own frame, and no part of the scribble" {
  set_time_limit(3m)
  tab = shrunken_circles()
  tab.type("Length", "40")
  tab.click("Web only")
  expect_only(save_png(tab), List.filled_by(64, index => in_pixels(tab, strand(tab, index))))
}

test "a refused stroke's PNG has that stroke alone, at full strength and its own width" {
  set_time_limit(3m)
  tab = open_plate(draw(0.5, t => vec2(6000.0 * t - 4000.0, -2500.0)))
  wait(2s)
  picture = save_png(tab)
  expect_only(picture, [in_pixels(tab, hand_line(tab))])

  // The line is 5.3 pixels wide, along the top of row 600.
  column = List.filled_by(8, i => picture.at(600, 596 + i))
  expect column[2..6] == [red, red, red, red] and column[0] == paper and column[7] == paper
}
