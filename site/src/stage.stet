// The notebook's page.
import browser
import ./aiming
import ./clock
import ./drawing/air
import ./drawing/annotations
import ./drawing/arc
import ./drawing/exclamations
import ./drawing/ink { Pen }
import ./drawing/paper
import ./drawing/pieces
import ./drawing/scene
import ./game
import ./pictures { Handwriting }
import ./presses
import ./rules/crossings { Crossing }
import ./rules/sheet
import ./rules/unicycle { speed_text }
import ./verdict { Verdict }

const most_pixels = 2560.0

// The paper has a canvas of its own, which is only redrawn when this changes.
live edition = (game.crossing, game.leaf.trials, game.shown_report is none)

// A browser that resets its graphics gives a canvas back blank, and its pen with no scale or style.
// So the canvas goes back to having no width, as it began, and the next `fit` sets it up again.
fn pen_for(canvas: HTMLCanvasElement) -> Pen? {
  canvas.on_contextrestored(_ => canvas.width = 0)
  canvas.get_context("2d")
}

// Gives a canvas a pixel for each of the screen's. Returns true if that has wiped it.
fn fit(canvas: HTMLCanvasElement, pen: Pen) -> Bool {
  pixels = (F64(canvas.client_width) * window.device_pixel_ratio).round().clamp(1.0, most_pixels)
  if F64(canvas.width) == pixels { return false }
  scale = pixels / sheet.width
  canvas.width = pixels
  canvas.height = (sheet.height * scale).round()
  pen.scale(scale, scale)
  pen.line_cap = :round
  pen.line_join = :round
  true
}

fn show_paper(canvas: HTMLCanvasElement) {
  pen = pen_for(canvas) else return
  var drawn = @edition
  loop {
    if fit(canvas, pen) or drawn != @edition { draw_paper(pen) }
    drawn = @edition
    _ = await Window.next_frame()
  }
}

fn draw_paper(pen: Pen) {
  paper.draw(pen, game.crossing, game.leaf.ghosts)

  // The result is stuck where the heading goes, and would cut it off.
  if game.shown_report is none { paper.draw_heading(pen, game.crossing) }
}

// Apart from a skip, which starts with nothing to aim, the game only moves on just before it's
// drawn. So a throw is always made in the very state whose arc is on the screen.
fn show_scene(canvas: HTMLCanvasElement) {
  pen = pen_for(canvas) else return
  var last_frame = await Window.next_frame()
  loop {
    _ = fit(canvas, pen)
    draw_scene(pen)
    now = await Window.next_frame()
    clock.advance(now - last_frame)
    last_frame = now
  }
}

fn draw_scene(pen: Pen) {
  pen.clear_rect(0, 0, sheet.width, sheet.height + 4.0)
  scene.draw(pen, game.trial, game.chosen, game.finale, game.leaf.ghosts)
  if game.tip is some(tip) { annotations.draw_tip(pen, game.trial, tip) }
  for noise in game.noises { exclamations.draw(pen, noise, game.trial.tick) }
  if aiming.arc is some(foreseen) and aiming.crosshair is some(target) {
    arc.draw(pen, foreseen, target)
  }
}

// Begins a trial, with the keys ready to aim.
pub fn start(crossing: Crossing, as_example: Bool = false) {
  aiming.cancel()
  game.start(crossing, as_example: as_example)
  presses.return_keys_to_sheet()
}

pub view Stage() {
  <div class="stage">
    <canvas id="paper" width="0" aria-hidden="true" on.mount={await show_paper(element)}></canvas>
    <canvas
      id="scene"
      width="0"
      role="application"
      aria-label="The crossing. Aim with the arrow keys, and throw with Space."
      aria-describedby="readings"
      tabindex="0"
      autofocus
      class.aiming={aiming.is_aiming}
      on.mount={await show_scene(element)}
      on.pointerdown={presses.pointer_down_on_sheet(event)}
      on.pointermove={aiming.move(event)}
      on.pointerup={aiming.release(event)}
      on.pointerleave={aiming.lose(event)}
      on.pointercancel={aiming.lose(event)}
      on.contextmenu.prevent={}
      on.keyup={aiming.key_up(event)}
      on.blur={aiming.cancel()}
    ></canvas>
    if game.is_example and game.finale is none {
      <p class="caption"><Handwriting text="A worked example"/></p>
    }
    <Readings/>
    <ul id="notes" class="sr-only" aria-label="Failed trials">
      for ghost in game.leaf.ghosts key ghost.number { <li>{ghost.note}</li> }
    </ul>
    if game.shown_report is some(report) { <Verdict report={report}/> }
  </div>
}

// The figures on the canvas, for someone who can't see it.
view Readings() {
  live wind = game.trial.weather.wind(game.trial.tick)

  <div id="readings" class="sr-only">
    <p id="loads">
      "Near balloon {game.trial.kilograms_on(:near)} kg, far balloon {game.trial.kilograms_on(:far)} kg"
    </p>
    <p id="speed">"Speed {speed_text(game.trial.unicycle.centimeters_per_second())}"</p>
    <p id="wind">
      if @wind < 0.0 { "Head{air.wind_text(@wind)}" } else { "Tail{air.wind_text(@wind)}" }
    </p>
    if game.trial.pieces.first_where(piece => game.trial.is_waiting(piece)) is some(box) {
      <p id="countdown">"The box springs in {pieces.seconds_left(box)} s"</p>
    }
    <p id="aim" aria-live="polite">
      if aiming.arc is some(foreseen) { "Aim: {arc.promise(foreseen)}" }
    </p>
  </div>
}
