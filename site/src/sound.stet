// The game's noises, each made of a few tones that die away.
import browser
import ./game { Noise }
import ./physics/heap

pub var is_on = true

// A browser allows sound only after a click or a key press, so this is made at the first of those.
var audio: AudioContext? = none

// Mute may be the only thing that's ever pressed, and Unmute then has to bring sound.
tested claim @is_on or @audio is not none

// A finger only counts once it's lifted, so the first try may leave the sound suspended.
pub action wake() {
  overlap if running

  if @audio is none and window.supports("AudioContext") { @audio = AudioContext() }
  context = @audio else return
  if context.state != :running {
    await context.resume() catch _ { return }
  }
}

pub fn toggle() {
  @is_on = not @is_on
  wake()
}

pub fn play(noise: Noise) {
  context = @audio else return
  if not @is_on or context.state != :running { return }
  match noise {
    :clatter(force) => chink(context, 2300.0 + F64(Random.below(2600)), F64(force) * 0.07, 0.07)
    :clink(kind) => chink(context, 90_000.0 / F64(heap.size_of(kind).x) - 600.0, 0.09, 0.3)
    :gulp => tone(context, Tone { pitch: 420.0, end_pitch: 130.0, volume: 0.25, seconds: 0.22 })
    :groan => tune(context, [311.1, 233.1], 0.16)
    :fanfare => tune(context, [523.3, 659.3, 784.0, 1046.5], 0.09)
  }
}

data Tone { pitch: F64, end_pitch: F64, volume: F64, seconds: F64, delay: F64 = 0.0 }

// A disk's overtones aren't whole multiples of its pitch, and that's what sounds like metal.
fn chink(context: AudioContext, lowest: F64, volume: F64, seconds: F64) {
  for (multiple, share) in [(1.0, 1.0), (1.73, 0.6), (2.33, 0.4)] {
    pitch = lowest * multiple
    tone(context, Tone {
      pitch,
      end_pitch: pitch,
      volume: volume * share,
      seconds: seconds * share,
    })
  }
}

fn tune(context: AudioContext, pitches: [F64], beat: F64) {
  for k, pitch in pitches {
    tone(context, Tone {
      pitch,
      end_pitch: pitch,
      volume: 0.16,
      seconds: 0.7,
      delay: F64(k) * beat,
    })
  }
}

fn tone(context: AudioContext, shape: Tone) {
  start = context.current_time + shape.delay
  end = start + shape.seconds
  (wave, gain) = (OscillatorNode(context, frequency: shape.pitch), GainNode(context))
  wave.frequency.set_value_at_time(shape.pitch, start)
  wave.frequency.exponential_ramp_to_value_at_time(shape.end_pitch, end)
  gain.gain.set_value_at_time(shape.volume, start)
  gain.gain.exponential_ramp_to_value_at_time(0.0005, end)
  wave.connect(gain)
  gain.connect(context.destination)
  wave.start(start)
  wave.stop(end)
}
