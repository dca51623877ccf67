// The game's sounds, which are all made here from plain tones.
import browser
import storage
import ./rules/descent { Descent, Event }

// The notes of a pentatonic scale, in hertz.
const scale = [392.0, 440.0, 523.25, 587.33, 659.25, 783.99, 880.0]

// The yarn starts to creak at this share of its strength.
const creaking_percent = 65

live muted = storage.slot("muted", false)
pub live is_on = not @muted.value

// A browser allows sound only after a click or a key press, so this is made when a game starts.
var audio: AudioContext? = none

pub fn toggle() { @muted.set(@is_on) }

pub fn wake() {
  if @audio is none and window.supports("AudioContext") { @audio = AudioContext() }
}

pub fn react(event: Event, trip: Descent) {
  match event {
    :gathered(tuft) => chime([scale[Int(tuft.dye)], scale[Int(tuft.dye) + 1] * 2.0])
    :brushed(_) => if trip.ticks % 12 == 0 {
      tone(:triangle, 180.0 + 5.0 * trip.spinner.spin, 0.08, 0.05, slide: 1.2)
    }
    :kinked => tone(:square, 520.0, 0.06, 0.02, slide: 1.8)
    :darned => tone(:triangle, 660.0, 0.07, 0.07, slide: 1.3)
    :escaped(_) => tone(:sine, 700.0, 0.45, 0.08, slide: 0.5)
    :landed => chime([scale[0], scale[2], scale[4], scale[5], scale[2] * 2.0])
    :snapped => {
      tone(:square, 1900.0, 0.05, 0.1, slide: 0.3)
      tone(:sawtooth, 260.0, 0.6, 0.09, slide: 0.2)
    }
  }
}

// Call this once a tick. The creaks come faster and higher as the yarn nears its limit, so the
// danger can be heard while the mark is out of sight.
pub fn follow_strain(trip: Descent) {
  if trip.outcome() != :underway or trip.ticks % 10 != 0 { return }
  excess = trip.strain_percent() - creaking_percent
  if excess >= 20 or (excess >= 0 and trip.ticks % 20 == 0) {
    tone(:sawtooth, 110.0 + 7.0 * F64(excess), 0.04, 0.02 + 0.001 * F64(excess), slide: 1.15)
  }
}

fn chime(pitches: [F64]) {
  for i, pitch in pitches { tone(:triangle, pitch, 0.7, 0.11, delay: 0.09 * F64(i)) }
}

// The pitch is multiplied by `slide` as the tone dies away.
fn tone(
  wave: OscillatorType,
  pitch: F64,
  seconds: F64,
  loudness: F64,
  slide: F64 = 1.0,
  delay: F64 = 0.0,
) {
  if not @is_on { return }
  context = @audio else return
  start = context.current_time + delay
  source = OscillatorNode(context, type: wave)
  source.frequency.set_value_at_time(pitch, start)
  source.frequency.exponential_ramp_to_value_at_time(pitch * slide, start + seconds)
  volume = GainNode(context)
  volume.gain.set_value_at_time(loudness, start)
  volume.gain.exponential_ramp_to_value_at_time(0.001, start + seconds)
  source.connect(volume)
  volume.connect(context.destination)
  source.start(start)
  source.stop(start + seconds)
}
