// Sound effects, each made of a few sliding tones.
import browser
import storage
import ./rules/trial { Happening }

// A tone slides between two pitches, in hertz.
data Tone { from: F64, to: F64, seconds: F64, delay: F64 = 0.0, is_harsh: Bool = false }

live muted = storage.slot("muted", false)
pub live is_on = not @muted.value

var audio: AudioContext? = none

// A browser allows sound only once there's been a click or a key press, so those call this.
pub fn wake() {
  if @audio is none and window.supports("AudioContext") { @audio = AudioContext() }
}

pub fn toggle() { @muted.set(@is_on) }

fn slide(from: F64, to: F64, seconds: F64, delay: F64 = 0.0) -> Tone {
  Tone { from, to, seconds, delay }
}

fn bang(pitch: F64) -> Tone {
  Tone { from: pitch, to: 40.0, seconds: 0.18, is_harsh: true }
}

const slide_whistle = slide(1200.0, 260.0, 1.3, delay: 0.25)

fn tune(pitches: [F64]) -> List<Tone> {
  List.filled_by(
    pitches.size,
    beat => slide(pitches[beat], pitches[beat], 0.45, delay: 0.1 * F64(beat)),
  )
}

fn tones(happening: Happening) -> List<Tone> {
  match happening {
    :threw => [slide(220.0, 620.0, 0.18)]
    :scooped => tune([660.0, 880.0])
    :sprang => [slide(110.0, 880.0, 0.2), slide(700.0, 350.0, 0.3, delay: 0.15)]
    :met(:bounce) => [slide(140.0, 460.0, 0.25)]
    :met(:basket(_)) => [slide(170.0, 50.0, 0.3), slide(520.0, 300.0, 0.07)]
    :met(:rope(_)) => [slide(210.0, 180.0, 0.6), slide(425.0, 365.0, 0.4)]
    :met(:head) => [slide(740.0, 690.0, 0.4), bang(400.0)]
    :met(:blot) => [slide(420.0, 70.0, 0.2)]
    :met(:edge) => [slide(480.0, 240.0, 0.3)]
    :ended(:arrived(_)) => tune([523.0, 659.0, 784.0, 1047.0])
    :ended(:crashed(_)) => [bang(260.0), slide_whistle]
    :ended(:burst) => [bang(1400.0), slide_whistle]
    :ended(_) => [slide_whistle]
  }
}

pub fn play(happening: Happening) {
  if not @is_on { return }
  context = @audio else return
  for tone in tones(happening) { play_tone(context, tone) }
}

fn play_tone(context: AudioContext, tone: Tone) {
  start = context.current_time + tone.delay
  end = start + tone.seconds
  wave = OscillatorNode(context, type: if tone.is_harsh { :square } else { :triangle })
  wave.frequency.set_value_at_time(tone.from, start)
  wave.frequency.exponential_ramp_to_value_at_time(tone.to, end)
  volume = GainNode(context)
  volume.gain.set_value_at_time(0.16, start)
  volume.gain.exponential_ramp_to_value_at_time(0.002, end)
  wave.connect(volume)
  volume.connect(context.destination)
  wave.start(start)
  wave.stop(end)
}
