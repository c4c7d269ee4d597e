// The wind, made visible.
import browser
import ../rules/sheet
import ../rules/trial { Trial }
import ../rules/vector { Vector }
import ../rules/weather { updraft_half_width }
import ./ink { Pen, filled, line }
import ./lettering

const streak_count = 16

pub fn draw(pen: Pen, trial: Trial) {
  wind = trial.weather.wind(trial.tick)
  draw_streaks(pen, wind, trial.weather.blown(trial.tick))
  draw_windsock(pen, wind, trial.seconds())
  if trial.weather.burner_x is some(x) { draw_burner(pen, x, trial.seconds()) }
}

pub fn wind_text(wind: F64) -> Text {
  "wind {(wind.abs() / sheet.units_per_meter).to_fixed(1)} m/s"
}

// The streaks travel with the air, and are longer the faster it goes.
fn draw_streaks(pen: Pen, wind: F64, blown: F64) {
  length = -wind / 2.2
  curl = 10.0 * wind.sign()
  ink.choose(pen, "#6fa3c7", width: 1.6)
  ink.faintly(pen, wind.abs() / 160.0, () => {
    for index in 0..streak_count {
      x = (F64(index * index * 211) + blown).floor_mod(sheet.width + 300.0) - 150.0
      ink.placed(pen, Vector(x, 195.0 + 30.0 * F64(index)), () => {
        ink.stroke(pen, "M{length} 0Q{length / 2.0} -5 0 0C{curl} 0 {curl} -13 0 -9")
      })
    }
  })
}

fn draw_windsock(pen: Pen, wind: F64, seconds: F64) {
  top = Vector(62.0, 618.0)
  ink.placed(pen, top, () => ink.paint(pen, [line("M0 -4V66M-10 66H10")]))
  lift = (wind / 90.0).atan() * (1.0 + 0.05 * (seconds * 11.0).sin())
  ink.placed(pen, top, turn: -lift, () => {
    ink.paint(pen, [
      line("M-8 8L0 0L8 8"),
      filled("#f29b38", "M-8 8H8L3 50H-3Z"),
      filled(ink.white, "M-6.3 22H6.3L4.7 36H-4.7Z"),
    ])
  })

  lettering.write(pen, wind_text(wind), Vector(14.0, 706.0), 16.0, ink.blue)
}

fn draw_burner(pen: Pen, x: F64, seconds: F64) {
  ink.choose(pen, "#ee9a55", width: 1.8)
  for index in 0..18 {
    across = (F64(index * 5 % 7) / 3.0 - 1.0) * (updraft_half_width - 5.0)
    height = (seconds * 170.0 + F64(index * 83)).floor_mod(520.0)
    ink.faintly(pen, min(height, 520.0 - height) / 140.0, () => {
      ink.stroke(pen, "M{x + across * min(height / 70.0, 1.0)} {630.0 - height}q-7 -9 0 -18t0 -18")
    })
  }

  sway = 4.0 * (seconds * 13.0).sin()
  ink.placed(pen, Vector(x, sheet.height), () => {
    ink.paint(pen, [
      filled("#ffc45e", "M0 -50C-24 -58 -8 -80 {sway} -102C8 -80 24 -58 0 -50Z"),
      filled("#7db9f0", "M0 -50Q-10 -56 {sway / 3.0} -74Q10 -56 0 -50Z"),
      filled("#cfd5dc", "M-6 -50H6V-12H-6ZM-9 -26H9V-19H-9Z"),
      filled("#55607a", "M-28 -2Q0 -24 28 -2Z"),
    ])
  })
}
