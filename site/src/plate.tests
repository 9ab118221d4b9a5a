import vectors { vec2 }
import ./example { Example }
import ./print { Print }
import ./setup { Adjustment, Change }
import ./sliders { Settings }
import ./swing { hundredths_in }
import ./testing/hands { Index, adjusted_plate, circle, draw, eight, steady_circles }

test "a refused stroke stays as it was drawn, with no web and no rhythms" {
  stroke = draw(1.0, t => circle(2000.0, t))
  plate = Plate(stroke)
  artwork = Artwork.of(plate)
  expect artwork.hand == stroke.spots() and artwork.web == [] and artwork.frame == whole_sheet
  expect plate.offers == []
}

test "a small figure in a corner is brought to the middle of the frame" {
  stroke = draw(4.0, t => circle(1500.0, 1.5 * t) - vec2(3000.0, 3000.0))
  var plate = Plate(stroke)
  plate.set(Settings { ..plate.settings, drift: 0 })
  frame = Artwork.of(plate).frame
  expect (frame.size - 3600).abs() < 30
  expect (frame.left - 200).abs() < 30 and (frame.top - 200).abs() < 30
}

test "a zigzag starts with half a turn of twist, and loops and eights with a little" {
  expect Plate(draw(3.0, t => vec2(circle(2000.0, 3.0 * t).x, 0.0))).settings.twist == 180
  expect Plate(draw(3.0, t => vec2(0.1, 1.0) * circle(2000.0, 3.0 * t).x)).settings.twist == 180
  expect Plate(draw(3.0, t => circle(2000.0, 2.0 * t))).settings.twist == 20
  expect Plate(draw(4.0, eight)).settings.twist == 20
}

test "a plate takes its own rhythms, and not another plate's" {
  var plate = Plate(draw(4.0, eight))
  plate.set(Settings { tuning: plate.offers[1], drift: 5 })
  expect plate.settings == Settings { tuning: plate.offers[1], drift: 5 }

  tuned = copy plate
  slower = Plate(draw(5.0, t => eight(0.8 * t)))
  three =
    Plate(draw(6.0, t => circle(2000.0, t) + circle(900.0, -2.0 * t) + circle(600.0, 3.0 * t)))
  expect slower.offers[0].rhythm.text() == "1 : 2" and three.offers[0].rhythm.text() == "1 : 2 : 3"
  plate.set(Settings { tuning: each(slower, three).offers[0] })
  expect plate == tuned
}

test "Web only takes the hand's line out of a file, and leaves the web's as they were" (
  example: Example,
  adjustment: Adjustment?,
) {
  set_time_limit(2m)
  var plate = Plate(example.stroke())
  if adjustment is some(made) { plate.adjust(made) }
  whole = Print.of(plate)
  plate.set_web_only(true)
  expect Print.of(plate).lines.map(line => (line.path, line.color, line.opacity))
    == whole.lines[1..].map(line => (line.path, line.color, line.opacity))

  plate.set_web_only(false)
  expect Print.of(plate) == whole
}

test "a tiny web that's shown alone is enlarged no further than any other" {
  var plate = adjusted_plate(
    draw(5.0, t => circle(if t < 1.0 { 2500.0 } else { 400.0 }, t * 2.0)),
    [:change(0, :size(1)), :change(1, :size(1))],
  )

  expect Artwork.of(plate).frame.size > 5000
  plate.set_web_only(true)
  expect Artwork.of(plate).frame.size == 2500
}

test "Web only leaves a refused stroke as it is, on the sheet or off it" {
  radius = each(2000.0, 7000.0)
  stroke = draw(1.0, t => circle(radius, t))
  expect Print.of(Plate(stroke, is_web_only: true)) == Print.of(Plate(stroke))
}

fn labels(plate: Plate) -> List<Text> { plate.choices().map(choice => choice.label) }

fn speeds(plate: Plate) -> List<Int> { plate.readings().map(reading => reading.speed) }

fn tune(edit plate: Plate, rhythm: Str) {
  tuning = copy plate.offers.first_where(tuning => tuning.rhythm.text() == rhythm)
  expect tuning is not none
  plate.set(Settings { ..plate.settings, tuning })
}

test "a size keeps the rhythm, and a speed leaves the other pendulum as it was tidied" {
  var plate = adjusted_plate(steady_circles(), [:change(0, :speed(100)), :change(1, :speed(145))])
  tune(edit plate, "2 : 3")
  plate.adjust(:change(0, :size(30)))
  expect plate.settings.tuning?.rhythm.text() == "2 : 3" and speeds(plate) == [98, 148]
  plate.adjust(:change(0, :speed(74)))
  expect plate.settings.tuning is none and labels(plate)[..2] == ["As set", "1 : 2"]
  expect (plate.machine()?.figure.swings else []).map(swing => swing.hertz) == [0.74, 1.476]
}

test "As set goes back to the speeds that were set, after a rhythm and a size" {
  var plate = adjusted_plate(steady_circles(), [:change(1, :speed(145))])
  tune(edit plate, "2 : 3")
  plate.adjust(:change(0, :size(30)))
  plate.set(Settings { ..plate.settings, tuning: none })
  expect speeds(plate) == [100, 145]
}

test "a third pendulum is twice as fast as the fastest that's shown, up to 8 Hz" {
  var plate = adjusted_plate(steady_circles(), [:change(0, :speed(145))])
  tune(edit plate, "3 : 2")
  plate.adjust(:add)
  expect speeds(plate) == [148, 98, 296]
  expect speeds(adjusted_plate(steady_circles(), [:change(1, :speed(401)), :add]))
    == [100, 401, 800]
}

test "a speed that a rhythm took out of range is kept" {
  var plate = adjusted_plate(steady_circles(), [:change(0, :speed(800)), :change(1, :speed(800))])
  tune(edit plate, "5 : 6")
  plate.adjust(:change(0, :speed(10)))
  expect speeds(plate) == [10, 873]
}

test "a plate stays set once a pendulum has been added and removed again" {
  plate = adjusted_plate(steady_circles(), [:add, :remove(2)])
  expect labels(plate)[0] == "As set" and plate.readings() == Plate(steady_circles()).readings()
}

test "a refused stroke has nothing to set or add" (adjustment: Adjustment) {
  stroke = draw(1.0, t => circle(2000.0, t))
  expect adjusted_plate(stroke, [adjustment, :add]) == Plate(stroke)
}

type Step = change(Index, Change) | add | remove(Index) | tune(Index)
type Steps = List<Step> where it.size <= 12

test "whatever is done, each pendulum swings as it reads" (example: Example, steps: Steps) {
  set_time_limit(2m)
  var plate = Plate(example.stroke())
  for step in steps {
    match step {
      :change(index, change) => plate.adjust(:change(index, change))
      :add => plate.adjust(:add)
      :remove(index) => plate.adjust(:remove(index))
      :tune(index) => plate.set(Settings { tuning: plate.offers.get(index) })
    }

    swings = plate.machine()?.figure.swings else []
    expect swings.size == plate.readings().size
    for i, reading in plate.readings() {
      expect hundredths_in(swings[i].hertz) == reading.speed
      expect (swings[i].size() / 50.0).is_near(F64(reading.size), 0.5)
      expect swings[i].manner() == reading.manner
    }
  }

  expect Artwork.of(plate).web[0] == example.stroke().end()
}
