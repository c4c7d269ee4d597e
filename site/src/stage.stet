// The notebook's page.
import browser
import ./drawing/ink { Pen }
import ./drawing/paper
import ./drawing/scene
import ./game
import ./rules/sheet

const most_pixels = 2560.0

// Gives a canvas a pixel for each of the screen's. Returns true if that has wiped it.
fn fit(canvas: HTMLCanvasElement, pen: Pen) -> Bool {
  pixels = (F64(canvas.client_width) * window.device_pixel_ratio).round().clamp(1.0, most_pixels)
  if F64(canvas.width) == pixels { return false }
  scale = pixels / sheet.width
  canvas.width = pixels
  canvas.height = (sheet.height * scale).round()
  pen.scale(scale, scale)
  pen.line_cap = :round
  pen.line_join = :round
  true
}

fn show_paper(canvas: HTMLCanvasElement) {
  pen = canvas.get_context("2d") else return
  loop {
    if fit(canvas, pen) { paper.draw(pen, game.crossing) }
    _ = await Window.next_frame()
  }
}

fn show_scene(canvas: HTMLCanvasElement) {
  pen = canvas.get_context("2d") else return
  loop {
    _ = fit(canvas, pen)
    pen.clear_rect(0, 0, sheet.width, sheet.height + 1.0)
    scene.draw(pen, game.trial, none)
    _ = await Window.next_frame()
  }
}

pub view Stage() {
  <div class="stage">
    <canvas id="paper" width="0" aria-hidden="true" on.mount={await show_paper(element)}></canvas>
    <canvas id="scene" width="0" on.mount={await show_scene(element)}></canvas>
  </div>
}
