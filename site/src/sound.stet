// The sounds of the counter, which are made as they're needed.
import browser
import storage

live mute_choice = storage.slot("muted", false)
pub live is_muted = @mute_choice.value

// A browser allows sound only after a click or a key press, so this is made for the first one.
var audio: AudioContext? = none

pub fn toggle() { @mute_choice.set(not @is_muted) }

// One stamp's length of perforations gives way.
pub fn crackle() {
  for hole in 0..3 { burst(F64(hole) * 0.022, pitch: 2600.0, loudness: 0.12) }
}

pub fn rip() {
  wake_speaker()
  for hole in 0..14 {
    burst(F64(hole) * 0.016, pitch: 1400.0 + F64(hole) * 170.0, loudness: 0.4)
  }
}

// The thump comes as the postmark lands on the envelope.
pub fn sale() {
  tone(0.0, pitch: 880.0, seconds: 0.25, loudness: 0.08)
  tone(0.9, pitch: 95.0, seconds: 0.16, loudness: 0.5)
  burst(0.9, pitch: 500.0, loudness: 0.5)
}

pub fn fanfare() {
  for at, pitch in [523.25, 659.25, 783.99, 1046.5] {
    tone(1.4 + F64(at) * 0.11, pitch: pitch, seconds: 0.9, loudness: 0.12)
  }
}

fn speaker() -> AudioContext? {
  if @is_muted { return none }
  if @audio is none and window.supports("AudioContext") { @audio = AudioContext() }
  @audio
}

// A context that's made in the middle of a first touch starts out suspended, and can only be woken
// once the finger has lifted. If the browser still won't, the game goes on in silence.
action wake_speaker() {
  restart if running

  if @audio is some(context) and context.state == :suspended {
    await context.resume() catch _ { return }
  }
}

fn tone(delay: F64, pitch: F64 = 440.0, seconds: F64 = 0.2, loudness: F64 = 0.1) {
  context = speaker() else return
  start = context.current_time + delay
  wave = OscillatorNode(context, frequency: pitch, type: :triangle)
  wave.connect(fading(context, start, seconds, loudness))
  wave.start(start)
  wave.stop(start + seconds)
}

// A click. A low square wave is little but its edges once it's been through a narrow, high filter.
fn burst(delay: F64, pitch: F64 = 2000.0, loudness: F64 = 0.1) {
  context = speaker() else return
  start = context.current_time + delay
  wave = OscillatorNode(context, frequency: 60.0 + F64(Random.below(120)), type: :square)
  filter = BiquadFilterNode(context, frequency: pitch, type: :bandpass)
  wave.connect(filter)
  filter.connect(fading(context, start, 0.04, loudness))
  wave.start(start)
  wave.stop(start + 0.04)
}

fn fading(context: AudioContext, start: F64, seconds: F64, loudness: F64) -> GainNode {
  volume = GainNode(context)
  volume.gain.set_value_at_time(loudness, start)
  volume.gain.exponential_ramp_to_value_at_time(0.001, start + seconds)
  volume.connect(context.destination)
  volume
}
