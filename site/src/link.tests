import ./example { Example }
import ./plate { Artwork }
import ./setup { Change, Reading }
import ./spot { Vector }
import ./stroke { Sample }
import ./testing/hands { Index, LoopMs, Loops, Pixel, Rest, circle, draw_loops, middle, rested }

fn expect_to_come_back(plate: Plate) {
  expect decode(encode(plate)) == Opened { plate, has_lost_rhythm: false }
}

fn tuned_eight() -> Plate {
  var plate = Plate(Example.eight.stroke(), ink: :aurora)
  plate.set(Settings { tuning: plate.offers[1], length: 300, drift: 5, twist: -180 })
  plate
}

// Its first pendulum is the second that was fitted, and keeps the speed that a rhythm gave it.
fn set_eight() -> Plate {
  var plate = tuned_eight()
  plate.adjust(:add)
  plate.adjust(:remove(0))
  plate.adjust(:change(1, :speed(60)))
  plate.adjust(:change(0, :timing(359)))
  plate.set(Settings { ..plate.settings, tuning: plate.offers[1] })
  plate
}

test "a link brings back the stroke, the rhythm, the sliders and the ink" {
  expect_to_come_back(tuned_eight())
  expect encode(tuned_eight()).size < 1600
}

fn web_only(take plate: Plate) -> Plate {
  plate.set_web_only(true)
  plate
}

test "a link brings back Web only, with pendulums set or not, or on a refused stroke" {
  expect_to_come_back(
    web_only(each(tuned_eight(), set_eight(), Plate(Stroke(Spot { x: 3, y: 4 }))))
  )
}

test "a link brings back any stroke as it was" (start: Spot, moves: List<(Spot, u8)>, ink: Ink) {
  var stroke = Stroke(start)
  for (spot, gap) in moves { stroke.move_to(spot, gap) }
  expect_to_come_back(Plate(stroke, ink: ink))
}

type Step = Int where -80 <= it <= 80
type Wait = Int where -10 <= it <= 1500

// How long a gap may be depends on the step's length, and on the gaps before it.
test "a stroke of small steps and long waits comes back as it was" (
  moves: List<(Step, Step, Wait)>,
) {
  var stroke = Stroke(Spot { x: 0, y: 0 })
  for (x, y, wait) in moves {
    stroke.move_to(Spot { x: stroke.end().x + x, y: stroke.end().y + y }, wait)
  }

  expect_to_come_back(Plate(stroke, ink: :ivory))
}

test "slow loops and their rests come back as they were, with each of their rhythms" (
  loops: Loops,
  loop_ms: LoopMs,
  pixel: Pixel,
  rests: (Rest?, Rest?),
  choice: u8,
) {
  set_time_limit(2m)
  var plate = Plate(rested(draw_loops(loops, F64(loop_ms) / 1000.0, pixel), rests.0, rests.1))
  plate.set(Settings { tuning: plate.offers.get(Int(choice % 5)) })
  plate.use_ink(:aurora)
  expect_to_come_back(plate)
}

test "a link that was cut short is refused" {
  text = encode(each(tuned_eight(), set_eight(), web_only(tuned_eight()), web_only(set_eight())))
  for size in 0..text.size by 7 { expect decode(text[..size]) is none }
}

test "links that have been sent stay readable" {
  // The numbers are 1, 2, 130, 80, 20, 0 and 2, and then the samples 3, 4, 0 and -1, 0, 16.
  shared = decode("AgSEAqABKAAEBggAAQAg")?.plate else panic("it was refused")
  expect shared.ink == :blueprint
    and shared.settings == Settings { length: 130, drift: 80, twist: 20 }
  expect shared.stroke.spots() == [Spot { x: 3, y: 4 }, Spot { x: 2, y: 4 }]
  expect shared.stroke.seconds() == 0.016
}

test "a link's tag says whether Web only is on, and one that's unknown is refused" {
  (tag, is_web_only) = each((0, none), (1, some(false)), (3, some(true)), (4, none))
  link = codec.base64_url(pack([tag, 2, 130, 80, 20, 0, 2, 3, 4, 0, -1, 0, 16]))
  expect decode(link)?.plate.is_web_only == is_web_only
}

// These were written by earlier versions of the page, so never write them again. The first two are
// from before any gap was over 120 ms.
const two_pendulums: Str = embed "sent_links/two_pendulums.txt"
const three_pendulums: Str = embed "sent_links/three_pendulums.txt"
const slow_circles: Str = embed "sent_links/slow_circles.txt"
const set_pendulums: Str = embed "sent_links/set_pendulums.txt"

// This is of eights and a drag, which were fitted with three pendulums. The second's size is set.
const false_third: Str = embed "sent_links/false_third.txt"

// Doesn't use a Stroke, which would cut these gaps short just as it would the link's.
fn samples_along(gaps: [Int], path: fn(F64) -> Vector) -> List<Sample> {
  var samples = List<Sample>(), ms = 0
  for gap_ms in [0] + gaps {
    ms += gap_ms
    samples.push(Sample { spot: Spot.nearest(middle + path(F64(ms) / 1000.0)), gap_ms })
  }

  samples
}

fn expect_sent(link: Str, samples: [Sample], ink: Ink, rhythm: Str, speeds: [Int]) {
  shared = decode(link)?.plate else panic("it was refused")
  Settings { tuning, length, drift, twist } = shared.settings
  expect shared.stroke.samples == samples
  expect (shared.ink, length, drift, twist) == (ink, 205, 35, -65)
  expect tuning?.rhythm.text() == rhythm
  expect (tuning?.speeds else []).map(speed => Int(speed)) == speeds
}

test "a link that was sent keeps its rhythm, though that isn't the first on offer" {
  samples = samples_along(List.filled(75, 50), t => circle(2000.0, t) + circle(1200.0, -2.2 * t))
  expect_sent(two_pendulums, samples, :ivory, "3 : 7", [969, 2261])
}

test "a link that was sent with three pendulums keeps its rhythm" {
  samples = samples_along(List.filled(80, 50), t => {
    circle(2000.0, t) + circle(900.0, -2.0 * t) + circle(600.0, 3.0 * t)
  })

  expect_sent(three_pendulums, samples, :aurora, "1 : 2 : 3", [997, 1994, 2991])
}

test "a link that was sent keeps a slow hand's gaps, each as long as it could be" {
  gaps = List.filled_by(80, i => [120, 600, 1000, 200, 16, 16, 1000, 300, 256, 700][i % 10])
  samples = samples_along(gaps, t => circle(3500.0, t / 9.0))
  expect_sent(slow_circles, samples, :midnight, "1 : 1", [111, 111])

  // These steps are of 49, which is just too short for a brisk hand.
  creeping = decode("AgCEAqABKAAMAAAAYgBQYgCQA2IAIGIAIGIA0A8")?.plate else panic("it was refused")
  expect creeping.stroke.samples.map(it => Int(it.gap_ms)) == [0, 40, 200, 16, 16, 1000]
}

test "each link that was sent keeps its picture, as far as its frame and its web's sum can tell" {
  (link, view_box, sums) = each(
    (two_pendulums, "1118 1083 7764 7764", (98_561_053, 98_006_460)),
    (three_pendulums, "2748 1808 6402 6402", (98_643_206, 98_511_292)),
    (slow_circles, "743 681 8522 8522", (98_448_811, 98_242_240)),
    (set_pendulums, "1044 947 7912 7912", (98_510_555, 97_994_617)),
  )

  plate = decode(link)?.plate else panic("it was refused")
  expect not plate.is_web_only
  artwork = Artwork.of(plate)
  expect artwork.hand == plate.stroke.spots() and artwork.frame.view_box() == view_box
  expect (artwork.web.sum(spot => Int(spot.x)), artwork.web.sum(spot => Int(spot.y))) == sums
}

test "a link whose rhythm isn't offered opens as it was drawn" {
  // The terms are 3 and 7, and this makes them 1 and 7.
  var bytes = codec.from_base64(two_pendulums) else []
  expect bytes[7..10] == [4, 6, 14]
  bytes[8] = 2
  opened = decode(codec.base64_url(bytes)) else panic("it was refused")
  expect opened.has_lost_rhythm
  expect opened.plate.settings == Settings { tuning: none, length: 205, drift: 35, twist: -65 }
}

test "a damaged link is refused, or gives a plate that can be drawn" (at: u16, byte: u8) {
  var bytes = codec.from_base64(encode(each(tuned_eight(), set_eight()))) else []
  bytes[Int(at) % bytes.size] = byte
  shared = decode(codec.base64_url(bytes))?.plate else return
  expect shared.machine()?.figure.bare_line().size != 0
}

test "a link brings back whatever was set, with any rhythm" (
  steps: List<(Index, Change?, Bool, Index?)>,
) {
  set_time_limit(2m)
  var plate = tuned_eight()
  for (index, change, is_adding, offer) in steps {
    if change is some(made) { plate.adjust(:change(index, made)) }
    plate.adjust(if is_adding { :add } else { :remove(index) })
    if offer is some(choice) { plate.set(Settings { tuning: plate.offers.get(choice) }) }
  }

  expect_to_come_back(plate)
}

fn link_setting(pendulums: [[Int; 6]], stroke: Stroke) -> Text {
  var numbers: List<Int> = [2, pendulums.size]
  for pendulum in pendulums { numbers.extend(pendulum) }
  codec.base64_url(pack(numbers + numbers_for(Plate(stroke))))
}

const first = [0, -1, -1, -1, -1, -1]
const second = [1, -1, -1, -1, -1, -1]
const added = [-1, 800, -1, 100, 359, 3]

test "the numbers of a link that sets pendulums keep their meaning" {
  link = link_setting([[1, -1, 1476, 1, 0, 1], added], Example.eight.stroke())
  expect decode(link)?.plate.readings() == [
    Reading { speed: 148, size: 1, timing: 0, manner: :anticlockwise },
    Reading { speed: 800, size: 100, timing: 359, manner: :up_and_down },
  ]
}

test "a link is refused if a pendulum's number is impossible" {
  var pendulum = added
  (at, number) = each(
    (0, -2),
    (0, 2),
    (1, 9),
    (1, 801),
    (2, 1000),
    (3, 0),
    (3, 101),
    (4, -2),
    (4, 360),
    (5, 4),
    (1, -1),
    (3, -1),
    (4, -1),
    (5, -1),
  )

  expect decode(link_setting([first, pendulum], Example.eight.stroke())) is not none
  pendulum[at] = number
  expect decode(link_setting([first, pendulum], Example.eight.stroke())) is none
}

test "a link is refused with too few pendulums, too many, swapped ones, or any for a refused stroke" {
  impossible: List<List<[Int; 6]>> = [
    [],
    [first],
    [first, second, added, added],
    [second, first],
    [first, first],
    [added, second],
    [first, [1, -1, 0, -1, -1, -1]],
  ]

  for pendulums in impossible {
    expect decode(link_setting(pendulums, Example.eight.stroke())) is none
  }

  expect decode(link_setting([added, added], Example.eight.stroke())) is not none
  expect decode(link_setting([added, added], Stroke(Spot { x: 0, y: 0 }))) is none
}

test "a link that was sent with a move for its third pendulum opens without that" {
  plate = decode(false_third)?.plate else panic("it was refused")
  expect plate.readings().map(reading => (reading.speed, reading.size)) == [(150, 20), (300, 30)]

  third = [2, -1, -1, -1, -1, -1]
  expect decode(link_setting([first, third], plate.stroke))?.plate == Plate(plate.stroke)
  expect decode(link_setting([third, first], plate.stroke)) is none
  expect decode(link_setting([first, second, [3, -1, -1, -1, -1, -1]], plate.stroke)) is none
}

test "a link whose pendulums were tidied as far as they could be can still be drawn" {
  link = link_setting(
    [[0, -1, each(1, 1_000_000), -1, -1, -1], [1, -1, each(1, 1_000_000), -1, -1, -1]],
    Example.eight.stroke(),
  )
  artwork = Artwork.of(decode(link)?.plate else panic("it was refused"))
  expect artwork.frame.size < 15_000
}
