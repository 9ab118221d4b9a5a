// A finished plate, as the lines that go into a saved file.
import colors { Color }
import markup
import ./frame { Frame }
import ./ink { faded_hand_opacity, hand_width }
import ./path
import ./plate { Artwork, Plate }

pub data Line { path: Text, color: Color, width: F64, opacity: F64 }

// The lines are in the order that they were drawn, so the hand's is first if it's there.
pub data Print { name: Text, frame: Frame, paper: Color, lines: List<Line> }

pub fn Print.of(plate: Plate) -> Print {
  // The hand's line ends at the lift, unless the web is shown alone. The web's starts there, unless
  // the stroke was refused.
  spec lift = plate.stroke.end()
  spec has_web = plate.verdict is :fitted(_)
  spec hand_lines = if has_web and plate.is_web_only { 0 } else { 1 }
  claim result.lines.size == hand_lines + if has_web { path.strand_count } else { 0 }
  claim if hand_lines == 1 { result.lines[0].path.ends_with(" L{lift.x},{lift.y}") }
  claim if has_web {
    result.lines[hand_lines].path.starts_with("M{lift.x},{lift.y}")
  }

  // The frame is the one that holds all of the ink.
  claim if Artwork.of(plate) returns artwork { result.frame == artwork.frame }

  // The rest of the lines are just the strands of the web.
  claim if Artwork.of(plate) returns artwork and path.strands(artwork.web) returns strands {
    every i, strand in strands { result.lines[hand_lines + i].path == strand }
  }

  artwork = Artwork.of(plate)
  (frame, ink) = (artwork.frame, plate.ink)
  var lines = List<Line>()
  if not artwork.hand.is_empty() {
    lines.push(Line {
      path: path.smooth(artwork.hand),
      color: ink.hand(),
      width: frame.thousandths(hand_width),
      opacity: if artwork.web.is_empty() { 1.0 } else { faded_hand_opacity },
    })
  }

  for index, strand in path.strands(artwork.web) {
    style = ink.strand(index)
    lines.push(Line {
      path: strand,
      color: style.color,
      width: frame.thousandths(style.width),
      opacity: style.opacity,
    })
  }

  Print { name: name_of(plate), frame, paper: ink.paper(), lines }
}

fn name_of(plate: Plate) -> Text {
  if plate.verdict is :refused(_) { return "scribble" }
  tuning = plate.settings.tuning else return "pendulum-plate"
  "pendulum-plate-" + tuning.rhythm.terms.map(term => "{term}").join("-")
}

// The file measures 200 mm each way, which suits a printer or a pen plotter.
pub fn Print.svg(self) -> Text {
  var paths = List<Html>()
  for line in @lines {
    paths.push("""
      <path d="{line.path}" stroke="{hex(line.color)}" stroke-width="{line.width}" stroke-opacity="{line.opacity}"/>

      """)
  }

  Frame { left, top, size } = @frame
  file: Html = """
    <svg xmlns="http://www.w3.org/2000/svg" width="200mm" height="200mm" viewBox="{@frame.view_box()}">
    <title>A scribble, finished by pendulums</title>
    <rect x="{left}" y="{top}" width="{size}" height="{size}" fill="{hex(@paper)}"/>
    <g fill="none" stroke-linejoin="round">
    {paths}</g>
    </svg>

    """
  file.text()
}

// Some drawing programs can't read a color that has eight digits, so this always gives six.
pub fn hex(color: Color) -> Text { "#" + (color.rgba >> 8).hex(6) }
