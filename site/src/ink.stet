// The papers and inks that a plate can be drawn in. Colors are written as 0xRRGGBB.
import colors { Color }
import ./path { strand_count }

// The web's ink runs from `first` to `last` as the swings die down.
pub table Ink | label: Str  | paper_rgb: u32 | hand_rgb: u32 | first_rgb: u32 | last_rgb: u32 {
  ivory       | "Ivory"     | 0xf6efdf       | 0xc2452d      | 0x1c2f6b       | 0x0f7b7b
  midnight    | "Midnight"  | 0x0b1020       | 0xf4f1e8      | 0xffc861       | 0xff5f8f
  blueprint   | "Blueprint" | 0x123a73       | 0xffd76a      | 0xffffff       | 0x7fd8ff
  aurora      | "Aurora"    | 0x07140f       | 0xffb3d1      | 0x6dffc0       | 0x8f8bff
}

// Widths are in thousandths of the plate's.
pub const hand_width = 2.2
pub const web_width = 1.15

// Under a web, the hand's line stands back a little.
pub const faded_hand_opacity = 0.4

fn color(rgb: u32) -> Color {
  colors.rgb(u8.wrap(rgb >> 16), u8.wrap(rgb >> 8), u8.wrap(rgb))
}

pub fn Ink.paper(self) -> Color { color(@paper_rgb) }

pub fn Ink.hand(self) -> Color { color(@hand_rgb) }

// The color of the web when the pendulums have got this far, from 0 to 1.
pub fn Ink.web(self, progress: F64) -> Color {
  (from, to) = (color(@first_rgb).to_oklab(), color(@last_rgb).to_oklab())
  colors.oklab(
    from.0 + (to.0 - from.0) * progress,
    from.1 + (to.1 - from.1) * progress,
    from.2 + (to.2 - from.2) * progress,
  )
}

pub data StrandStyle { color: Color, opacity: F64, width: F64 }

// The line starts as thick as the hand's, and soon thins. It fades as its turns crowd together.
pub fn Ink.strand(self, index: Int) -> StrandStyle {
  progress = min(F64(index) / F64(strand_count - 1), 1.0)
  StrandStyle {
    color: @web(progress),
    opacity: (0.92 - 0.68 * progress).round_to(2),
    width: web_width * (1.0 - 0.4 * progress) + 0.5 * F64(0.6).powi(index),
  }
}
