// Every sound is a few sliding tones, so there's nothing to load.
import browser
import storage
import ./rules/event { Event }

// It slides from one pitch to another, in hertz. Its times are in seconds.
data Tone {
  from: F64,
  to: F64,
  length: F64,
  wave: OscillatorType = :sine,
  delay: F64 = 0.0,
  volume: F64 = 0.2,
}

live muting = storage.slot("muted", false)

pub live is_muted = @muting.value

var audio: AudioContext? = none

pub fn toggle() {
  @muting.set(not @is_muted)
  wake()
}

// To a browser, a mouse counts as it goes down, and a finger as it lifts. A screen reader clicks.
task hear_clicks {
  window.on_pointerdown(_ => wake(), capture: true)
  window.on_pointerup(_ => wake(), capture: true)
  window.on_click(_ => wake(), capture: true)
}

// Each click, tap and key press calls this, since a browser may refuse audio at any other time.
pub fn wake() {
  if @is_muted { return }
  start_audio()
  if @audio is some(context) and context.state != :running { resume(context) }
}

fn start_audio() {
  claim @audio is not none or supports_audio returned false

  if @audio is none and supports_audio() { @audio = AudioContext() }
}

fn supports_audio() -> Bool { window.supports("AudioContext") }

// A browser that won't resume yet may never answer, so the next try can't wait for this one.
action resume(context: AudioContext) {
  overlap if running

  await context.resume() catch _ {}
}

pub fn play(events: [Event]) {
  claim if old @is_muted { ring never called }
  claim if not old @is_muted and old @audio is not none {
    ring.calls.size == events.sum(event => tones_for(event).size)
  }

  if @is_muted { return }
  context = @audio else return
  for event in events {
    for tone in tones_for(event) { ring(context, tone) }
  }
}

fn tones_for(event: Event) -> List<Tone> {
  // No event is silent.
  claim not result.is_empty() and result.all(tone => tone.volume > 0.01 and tone.length > 0.1)

  match event {
    :squared => [Tone { from: 1500.0, to: 500.0, length: 0.11, wave: :triangle, volume: 0.09 }]
    :poked(spot) => {
      // The pitch varies with the spot, so that a run of pokes sounds like giggling.
      pitch = 300.0 + (spot.x + spot.y).floor_mod(90.0)
      [
        Tone { from: pitch * 0.5, to: pitch * 1.5, length: 0.12 },
        Tone { from: pitch * 2.0, to: pitch * 1.4, length: 0.14, delay: 0.08, volume: 0.1 },
      ]
    }
    :ate(_) => [
      Tone { from: 320.0, to: 90.0, length: 0.18 },
      Tone { from: 110.0, to: 260.0, length: 0.16, delay: 0.16 },
    ]
    :cracked(_) => [
      Tone { from: 900.0, to: 180.0, length: 0.11, wave: :square, volume: 0.09 },
      Tone { from: 3100.0, to: 2900.0, length: 0.2, delay: 0.04, volume: 0.07 },
      Tone { from: 2350.0, to: 2200.0, length: 0.25, delay: 0.12, volume: 0.07 },
    ]
    :stole(_) => List.filled_by(3, i => {
      pitch = 1500.0 + 250.0 * F64(i)
      Tone { from: pitch, to: pitch * 1.35, length: 0.11, delay: 0.09 * F64(i), volume: 0.08 }
    })
    :dropped(_) => [
      Tone { from: 2400.0, to: 900.0, length: 0.22, volume: 0.1 },
      Tone { from: 190.0, to: 70.0, length: 0.16, wave: :triangle, delay: 0.14, volume: 0.3 },
    ]
    :jammed(_) => [Tone { from: 170.0, to: 60.0, length: 0.35, wave: :triangle, volume: 0.3 }]
    :refused(_) => [Tone { from: 140.0, to: 95.0, length: 0.14, wave: :square, volume: 0.07 }]
    :recut(_) =>
      [1245.0, 1870.0, 2790.0].map(it => Tone { from: it, to: it, length: 0.5, volume: 0.06 })
    :took_gem(_) => chime([988.0, 1319.0, 1976.0], 0.06)
    :gate_opened(_) => chime([147.0, 196.0, 294.0], 0.12)
    :unlocked(_) => chime([392.0, 523.0, 659.0, 784.0, 1047.0], 0.13)
    :drained => List.filled_by(6, i => {
      pitch = 420.0 - 55.0 * F64(i)
      Tone { from: pitch * 0.6, to: pitch, length: 0.16, delay: 0.2 * F64(i) }
    })
  }
}

fn chime(pitches: [F64], spacing: F64) -> List<Tone> {
  List.filled_by(pitches.size, i => Tone {
    from: pitches[i],
    to: pitches[i],
    length: 0.7,
    wave: :triangle,
    delay: spacing * F64(i),
  })
}

fn ring(context: AudioContext, tone: Tone) {
  start = context.current_time + tone.delay
  end = start + tone.length
  oscillator = OscillatorNode(context, type: tone.wave)
  oscillator.frequency.set_value_at_time(tone.from, start)
  oscillator.frequency.exponential_ramp_to_value_at_time(tone.to, end)

  volume = GainNode(context)
  volume.gain.set_value_at_time(0.001, start)
  volume.gain.exponential_ramp_to_value_at_time(tone.volume, start + 0.015)
  volume.gain.exponential_ramp_to_value_at_time(0.001, end)
  oscillator.connect(volume)
  volume.connect(context.destination)
  oscillator.start(start)
  oscillator.stop(end)
}
