// Plays notes through Web Audio. It's behind a port so that tests can hear what's played.
import browser
import ./score { Musician, Note, Voice }
import ./synth

pub port Speaker {
  // Plays notes that are in order, beginning at their time `start`. The answer is how many
  // milliseconds it will be until that moment is heard.
  play(notes: [Note], start: Int) within 5s -> playing(F64) | unavailable

  strike(voice: Voice)
  hush()
}

const lead_seconds = 0.3
const volume = 0.6

// Notes are handed over this far ahead, so that a busy page can't make the band stumble.
const lookahead_seconds = 3.0

type Rig { context: AudioContext, output: AudioNode, sounds: List<AudioBuffer> }

// A browser allows sound only after a click or a key press, so this is made when it's first needed.
var rig: Rig? = none

// The band plays through this, and is stopped by unplugging it.
var band_output: GainNode? = none

pub data WebAudio {}

pub WebAudio is Speaker {
  fn play(self, notes: [Note], start: Int) -> Speaker.play {
    ready = ready_rig() else return :unavailable
    await wake(ready.context) catch _ { return :unavailable }

    feed(ready, notes.list(), ready.context.current_time + lead_seconds - F64(start) / 1000.0)
    :playing(1000.0 * (lead_seconds + output_latency(ready.context)))
  }

  fn strike(self, voice: Voice) {
    ready = ready_rig() else return
    ready.sound(Note { time: 0, voice }, ready.context.current_time, ready.output)
  }

  fn hush(self) { unplug_band() }
}

fn unplug_band() {
  feed.stop()
  if @band_output.take() is some(output) { output.disconnect() }
}

fn ready_rig() -> Rig? {
  if @rig is none and window.supports("AudioContext") {
    context = AudioContext()
    limiter = DynamicsCompressorNode(context, threshold: -6, knee: 3, ratio: 12, attack: 0.002)
    limiter.connect(context.destination)
    @rig = Rig { context, output: limiter, sounds: Voice.all.map(voice => buffer_of(voice)) }
  }

  @rig
}

fn buffer_of(voice: Voice) -> AudioBuffer {
  samples = synth.samples(voice)
  buffer = AudioBuffer(length: samples.size, sample_rate: synth.sample_rate)
  buffer.copy_to_channel(samples, 0)
  buffer
}

// A device that has just woken may hold its clock still for a moment, which would make the band
// late.
fn wake(context: AudioContext) {
  await context.resume()
  woken_at = context.current_time
  for _ in 0..50 {
    if context.current_time > woken_at { return }
    await sleep(20ms)
  }
}

// Not every browser reports this. Whatever it leaves out is measured from the taps.
fn output_latency(context: AudioContext) -> F64 {
  if context.supports("outputLatency") { context.output_latency } else { 0.0 }
}

// `zero` is the notes' time 0, on the audio clock.
action feed(ready: Rig, notes: List<Note>, zero: F64) {
  restart if running

  output = GainNode(ready.context)
  output.connect(ready.output)
  @band_output = output
  for note in notes {
    due = zero + F64(note.time) / 1000.0
    while due > ready.context.current_time + lookahead_seconds { await sleep(250ms) }

    ready.sound(note, due, output)
  }
}

fn Rig.sound(self, note: Note, due: F64, output: AudioNode) {
  source = AudioBufferSourceNode(@context, buffer: @sounds[Int(note.voice)])
  source
    .connect(GainNode(@context, gain: volume * F64(note.loudness) / 9.0))
    .connect(StereoPannerNode(@context, pan: pan_of(note.voice.musician)))
    .connect(output)
  source.start(due)
}

// Each musician is heard from where it stands.
table pan_of(musician: Musician) -> F64 {
  :powder  => -0.6
  :bottles => -0.35
  :bucket  => 0.35
  :duck    => 0.6
  else     => 0.0
}
