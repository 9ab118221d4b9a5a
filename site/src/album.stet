// Every plate that has been on the table since the page opened. None is ever thrown away.
import ./ink { Ink }
import ./plate { Plate }
import ./setup { Adjustment, readings_after }
import ./sliders { Settings }
import ./stroke { Stroke }

// The plate at `place` is the one that's on the table.
pub type Album { plates: List<Plate>, pub readonly place: Int }
  claim 0 <= @place < @plates.size

pub fn Album.new(take first: Plate) -> Album { Album { plates: [first], place: 0 } }

pub fn Album.plate(self) -> read Plate { @plates[@place] }

pub fn Album.has_earlier(self) -> Bool { @place > 0 }

pub fn Album.has_later(self) -> Bool { @place < @plates.size - 1 }

// A new plate goes just after the one that it covers, and any later ones move along.
pub fn Album.add(edit self, plate: Plate) {
  claim @place == old @place + 1
  claim identical(@plates, (old @plates)[..@place] + [plate] + (old @plates)[@place..])

  @place += 1
  @plates.insert(@place, plate)
}

// A new scribble or example starts with the ink and the Web only of the plate that it covers.
pub fn Album.add_stroke(edit self, stroke: Stroke) {
  claim @place == old @place + 1
  claim identical(@plates, (old @plates)[..@place] + [@plate()] + (old @plates)[@place..])
  claim @plate().stroke == stroke and @plate().ink == old @plate().ink and @plate().setup is none
  claim @plate().is_web_only == old @plate().is_web_only

  @add(Plate(stroke, ink: @plate().ink, is_web_only: @plate().is_web_only))
}

// Returns false if there's no earlier plate.
pub fn Album.go_back(edit self) -> Bool {
  claim identical(@plates, old @plates) and @place == max(old @place - 1, 0)

  if not @has_earlier() { return false }
  @place -= 1
  true
}

// Returns false if there's no later plate.
pub fn Album.go_forward(edit self) -> Bool {
  claim identical(@plates, old @plates) and @place == min(old @place + 1, @plates.size - 1)

  if not @has_later() { return false }
  @place += 1
  true
}

// The parts of a plate that can be changed. Its stroke can't, and its verdict and its offers follow
// from the rest.
type Part = settings | pendulums | ink | web_only

// Whether nothing has changed but this part of the plate that's on the table. Changing a pendulum
// may drop the rhythm too.
spec fn Album.has_changed_only(self, part: Part, before: Album) -> Bool {
  (now, was) = (@plate(), before.plate())
  is_dropped = part == :pendulums and now.settings == Settings { ..was.settings, tuning: none }
  @place == before.place
    and @plates.size == before.plates.size
    and (every i, plate in @plates { i == @place or identical(plate, before.plates[i]) })
    and now.stroke == was.stroke
    and (part == :settings or now.settings == was.settings or is_dropped)
    and (part == :pendulums or now.setup == was.setup)
    and (part == :ink or now.ink == was.ink)
    and (part == :web_only or now.is_web_only == was.is_web_only)
}

// Changes the rhythm or the sliders of the plate that's on the table, unless that rhythm isn't one
// of its own.
pub fn Album.set(edit self, settings: Settings) {
  spec is_foreign = settings.tuning is some(tuning) and not (old @plate()).offers.has(tuning)
  claim @has_changed_only(:settings, old self)
  claim @plate().settings == if is_foreign { old @plate().settings } else { settings }

  @plates[@place].set(settings)
}

// Sets, adds or removes a pendulum of the plate that's on the table.
pub fn Album.adjust(edit self, adjustment: Adjustment) {
  claim @has_changed_only(:pendulums, old self)
  claim @plate().readings() == readings_after(old @plate().readings(), adjustment)

  @plates[@place].adjust(adjustment)
}

// Changes the ink of the plate that's on the table.
pub fn Album.use_ink(edit self, ink: Ink) {
  claim @has_changed_only(:ink, old self)
  claim @plate().ink == ink

  @plates[@place].use_ink(ink)
}

// Switches Web only on or off for the plate that's on the table.
pub fn Album.set_web_only(edit self, is_web_only: Bool) {
  claim @has_changed_only(:web_only, old self)
  claim @plate().is_web_only == is_web_only

  @plates[@place].set_web_only(is_web_only)
}
