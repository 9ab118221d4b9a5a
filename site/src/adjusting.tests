// Setting, adding and removing a plate's pendulums.
import ./example { Example }
import ./plate { Artwork, Plate }
import ./setup { Adjustment, Change }
import ./sliders { Settings }
import ./swing { hundredths_in }
import ./testing/hands { Index, adjusted_plate, circle, draw, steady_circles }

fn labels(plate: Plate) -> List<Text> { plate.choices().map(choice => choice.label) }

fn speeds(plate: Plate) -> List<Int> { plate.readings().map(reading => reading.speed) }

fn tune(edit plate: Plate, rhythm: Str) {
  tuning = copy plate.offers.first_where(tuning => tuning.rhythm.text() == rhythm)
  expect tuning is not none
  plate.set(Settings { ..plate.settings, tuning })
}

test "a size keeps the rhythm, and a speed leaves the other pendulum as it was tidied" {
  var plate = adjusted_plate(steady_circles(), [:change(0, :speed(100)), :change(1, :speed(145))])
  tune(edit plate, "2 : 3")
  plate.adjust(:change(0, :size(30)))
  expect plate.settings.tuning?.rhythm.text() == "2 : 3" and speeds(plate) == [98, 148]
  plate.adjust(:change(0, :speed(74)))
  expect plate.settings.tuning is none and labels(plate)[..2] == ["As set", "1 : 2"]
  expect (plate.machine()?.figure.swings else []).map(swing => swing.hertz) == [0.74, 1.476]
}

test "As set goes back to the speeds that were set, after a rhythm and a size" {
  var plate = adjusted_plate(steady_circles(), [:change(1, :speed(145))])
  tune(edit plate, "2 : 3")
  plate.adjust(:change(0, :size(30)))
  plate.set(Settings { ..plate.settings, tuning: none })
  expect speeds(plate) == [100, 145]
}

test "a third pendulum is twice as fast as the fastest that's shown, up to 8 Hz" {
  var plate = adjusted_plate(steady_circles(), [:change(0, :speed(145))])
  tune(edit plate, "3 : 2")
  plate.adjust(:add)
  expect speeds(plate) == [148, 98, 296]
  expect speeds(adjusted_plate(steady_circles(), [:change(1, :speed(401)), :add]))
    == [100, 401, 800]
}

test "a speed that a rhythm took out of range is kept" {
  var plate = adjusted_plate(steady_circles(), [:change(0, :speed(800)), :change(1, :speed(800))])
  tune(edit plate, "5 : 6")
  plate.adjust(:change(0, :speed(10)))
  expect speeds(plate) == [10, 873]
}

test "a plate stays set once a pendulum has been added and removed again" {
  plate = adjusted_plate(steady_circles(), [:add, :remove(2)])
  expect labels(plate)[0] == "As set" and plate.readings() == Plate(steady_circles()).readings()
}

test "a refused stroke has nothing to set or add" (adjustment: Adjustment) {
  stroke = draw(1.0, t => circle(2000.0, t))
  expect adjusted_plate(stroke, [adjustment, :add]) == Plate(stroke)
}

type Step = change(Index, Change) | add | remove(Index) | tune(Index)
type Steps = List<Step> where it.size <= 12

test "whatever is done, each pendulum swings as it reads" (example: Example, steps: Steps) {
  set_time_limit(2m)
  var plate = Plate(example.stroke())
  for step in steps {
    match step {
      :change(index, change) => plate.adjust(:change(index, change))
      :add => plate.adjust(:add)
      :remove(index) => plate.adjust(:remove(index))
      :tune(index) => plate.set(Settings { tuning: plate.offers.get(index) })
    }

    swings = plate.machine()?.figure.swings else []
    expect swings.size == plate.readings().size
    for i, reading in plate.readings() {
      expect hundredths_in(swings[i].hertz) == reading.speed
      expect (swings[i].size() / 50.0).is_near(F64(reading.size), 0.5)
      expect swings[i].manner() == reading.manner
    }
  }

  expect Artwork.of(plate).web[0] == example.stroke().end()
}
