// The plate that's on the table.
import ./ink { Ink }
import ./machine { Settings }
import ./path
import ./plate { Artwork, Plate }
import ./playback
import ./stroke { Stroke }

pub var plate: Plate? = none
pub var ink = Ink.midnight

pub live machine = @plate?.machine()
pub live artwork = @plate.map(it => Artwork.of(it))
pub live hand_path = @artwork.map(it => path.smooth(it.hand)) else ""
pub live strands = @artwork.map(it => path.strands(it.web)) else []

pub fn lay_down(stroke: Stroke) {
  @plate = Plate(stroke, @plate?.settings else Settings {})
  playback.start()
}
