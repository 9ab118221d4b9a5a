// Every plate that has been on the table since the page opened. None is ever thrown away.
import ./ink { Ink }
import ./plate { Plate }
import ./setup { Adjustment, readings_after }
import ./sliders { Settings }
import ./stroke { Stroke }

// The plate at `place` is the one that's on the table.
pub type Album { plates: List<Plate>, pub readonly place: Int }
  claim 0 <= @place < @plates.size

pub fn Album.new(take first: Plate) -> Album { Album { plates: [first], place: 0 } }

pub fn Album.plate(self) -> read Plate { @plates[@place] }

pub fn Album.has_earlier(self) -> Bool { @place > 0 }

pub fn Album.has_later(self) -> Bool { @place < @plates.size - 1 }

// A new plate goes just after the one that it covers, and any later ones move along.
pub fn Album.add(edit self, plate: Plate) {
  claim @place == old @place + 1
  claim identical(@plates, (old @plates)[..@place] + [plate] + (old @plates)[@place..])

  @place += 1
  @plates.insert(@place, plate)
}

// A new scribble or example starts with the ink and the Web only of the plate that it covers.
pub fn Album.add_stroke(edit self, stroke: Stroke) {
  claim @place == old @place + 1
  claim identical(@plates, (old @plates)[..@place] + [@plate()] + (old @plates)[@place..])
  claim @plate().stroke == stroke and @plate().ink == old @plate().ink and @plate().setup is none
  claim @plate().is_web_only == old @plate().is_web_only

  @add(Plate(stroke, ink: @plate().ink, is_web_only: @plate().is_web_only))
}

// Returns false if there's no earlier plate.
pub fn Album.go_back(edit self) -> Bool {
  claim identical(@plates, old @plates) and @place == max(old @place - 1, 0)

  if not @has_earlier() { return false }
  @place -= 1
  true
}

// Returns false if there's no later plate.
pub fn Album.go_forward(edit self) -> Bool {
  claim identical(@plates, old @plates) and @place == min(old @place + 1, @plates.size - 1)

  if not @has_later() { return false }
  @place += 1
  true
}

// Changes the rhythm or the sliders of the plate that's on the table.
pub fn Album.set(edit self, settings: Settings) {
  claim @place == old @place and @plates.size == old @plates.size
  claim @plate().stroke == old @plate().stroke and @plate().ink == old @plate().ink
  claim @plate().is_web_only == old @plate().is_web_only
  claim every i, plate in @plates { i == @place or identical(plate, (old @plates)[i]) }

  @plates[@place].set(settings)
}

// Sets, adds or removes a pendulum of the plate that's on the table.
pub fn Album.adjust(edit self, adjustment: Adjustment) {
  claim @place == old @place and @plates.size == old @plates.size
  claim @plate().readings() == readings_after(old @plate().readings(), adjustment)
  claim @plate().stroke == old @plate().stroke and @plate().ink == old @plate().ink
  claim @plate().is_web_only == old @plate().is_web_only
  claim every i, plate in @plates { i == @place or identical(plate, (old @plates)[i]) }

  @plates[@place].adjust(adjustment)
}

// Changes the ink of the plate that's on the table.
pub fn Album.use_ink(edit self, ink: Ink) {
  claim @place == old @place and @plates.size == old @plates.size
  claim @plate().ink == ink
  claim @plate().stroke == old @plate().stroke and @plate().settings == old @plate().settings
  claim @plate().is_web_only == old @plate().is_web_only
  claim every i, plate in @plates { i == @place or identical(plate, (old @plates)[i]) }

  @plates[@place].use_ink(ink)
}

// Switches Web only on or off for the plate that's on the table.
pub fn Album.set_web_only(edit self, is_web_only: Bool) {
  claim @place == old @place and @plates.size == old @plates.size
  claim @plate().is_web_only == is_web_only
  claim @plate().stroke == old @plate().stroke and @plate().settings == old @plate().settings
  claim @plate().setup == old @plate().setup and @plate().ink == old @plate().ink
  claim every i, plate in @plates { i == @place or identical(plate, (old @plates)[i]) }

  @plates[@place].set_web_only(is_web_only)
}
