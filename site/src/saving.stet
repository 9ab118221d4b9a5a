// The buttons that take a plate away. A file always has the finished plate, however far the
// pendulums have got on the screen.
import browser
import icons { Icon }
import widgets/toasts
import ./print { Print, hex }
import ./sharing { CopyLink }
import ./studio

const png_pixels = 2400

pub view Saving() {
  <div class="saving">
    <button class="primary" on.click={save_svg()}><Icon name={icons.download}/>"Save SVG"</button>
    <button on.click={await save_png()}><Icon name={icons.image}/>"Save PNG"</button>
    <CopyLink/>
  </div>
}

fn save_svg() {
  print = Print.of(studio.plate)
  Files.download(File([print.svg()], "{print.name}.svg", type: "image/svg+xml"))
}

fn save_png() {
  print = Print.of(studio.plate)
  canvas = OffscreenCanvas(png_pixels, png_pixels)
  brush = canvas.get_context("2d") else return report_no_png()
  paint(brush, print)
  picture = await canvas.convert_to_blob(type: "image/png") catch _ { return report_no_png() }
  Files.download(File([picture], "{print.name}.png", type: "image/png"))
}

fn report_no_png() {
  toasts.show("This browser couldn't make a PNG. Try saving an SVG.", kind: :error)
}

fn paint(brush: OffscreenCanvasRenderingContext2D, print: Print) {
  brush.fill_style = hex(print.paper)
  brush.fill_rect(0, 0, png_pixels, png_pixels)
  scale = F64(png_pixels) / F64(print.frame.size)
  brush.scale(scale, scale)
  brush.translate(-print.frame.left, -print.frame.top)
  brush.line_join = :round
  for line in print.lines {
    brush.stroke_style = hex(line.color)
    brush.line_width = line.width
    brush.global_alpha = line.opacity
    brush.stroke(Path2D(line.path))
  }
}
