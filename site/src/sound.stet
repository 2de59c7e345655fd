// The sounds, which are all made from sliding tones.
import browser
import storage
import ./rules/replay { Cue }

live muting = storage.slot("is_muted", false)
pub live is_muted = @muting.value

var audio: AudioContext? = none

pub fn toggle() {
  @muting.set(not @is_muted)
  wake()
}

// A browser only allows sound to start at a click or a key press, so those call this.
pub fn wake() {
  if @audio is none and window.supports("AudioContext") { @audio = AudioContext() }
}

// A tone slides from one frequency to another as it dies away.
data Tone { from: F64, to: F64, seconds: F64, delay: F64 = 0.0, volume: F64 = 0.16 }

fn tones(cue: Cue) -> List<Tone> {
  match cue {
    :spit => [Tone { from: 320.0, to: 1700.0, seconds: 0.14 }]
    :knock => [Tone { from: 1500.0, to: 700.0, seconds: 0.08 }]
    :thud => [Tone { from: 210.0, to: 90.0, seconds: 0.14, volume: 0.3 }]
    :splash => [
      Tone { from: 380.0, to: 1100.0, seconds: 0.09 },
      Tone { from: 700.0, to: 1500.0, seconds: 0.07, delay: 0.08, volume: 0.07 },
    ]
    :eaten => [note(523.0, 0.0), note(659.0, 0.08), note(784.0, 0.16)]
    :stolen => [note(311.0, 0.0), note(233.0, 0.14)]
  }
}

fn note(frequency: F64, delay: F64) -> Tone {
  Tone { from: frequency, to: frequency, seconds: 0.4, delay, volume: 0.12 }
}

pub fn play(cue: Cue) {
  context = @audio else return
  if @is_muted { return }
  for tone in tones(cue) { play_tone(context, tone) }
}

fn play_tone(context: AudioContext, tone: Tone) {
  start = context.current_time + tone.delay
  end = start + tone.seconds
  source = OscillatorNode(context, type: :sine)
  source.frequency.set_value_at_time(tone.from, start)
  source.frequency.exponential_ramp_to_value_at_time(tone.to, end)
  volume = GainNode(context)
  volume.gain.set_value_at_time(0.001, start)
  volume.gain.exponential_ramp_to_value_at_time(tone.volume, start + 0.012)
  volume.gain.exponential_ramp_to_value_at_time(0.001, end)
  source.connect(volume)
  volume.connect(context.destination)
  source.start(start)
  source.stop(end)
}
