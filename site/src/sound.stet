// The starter's noises, which are all made from a sliding tone or a breath of filtered noise.
import browser
import random
import ./puffs
import ./starter

// A test can't make the browser suspend its sound, so it listens at this port instead.
pub port Speaker {
  resume(context: AudioContext) within forever -> resumed | refused
}

pub data BrowserSpeaker {}

pub BrowserSpeaker is Speaker {
  fn resume(self, context: AudioContext) -> Speaker.resume {
    await context.resume() catch _ { return :refused }
    :resumed
  }
}

pub var is_on = true

// A browser allows sound only after a click or a key press, so this is made at the first of those.
var audio: AudioContext? = none
var hiss: AudioBuffer? = none

// Every noise goes through this, so that one that was suspended can't finish on a muted page.
var outlet: GainNode? = none

// When the last noises were made. Without a pause after each, a collapse would be a roar.
var last_pop = -1.0
var last_sigh = -1.0

pub fn toggle() {
  @is_on = not @is_on
  if @outlet is some(outlet) {
    outlet.gain.value = if @is_on { 1.0 } else { 0.0 }
  }
}

// Call this at every click, tap or key.
pub fn wake() {
  if not @is_on { return }
  if @audio is none and window.supports("AudioContext") { set_up() }
  if @audio is some(context) { resume(context) }
}

// This does nothing to sound that's running. A browser may refuse or never answer, so each call
// asks afresh.
action resume(context: AudioContext) {
  restart if running

  _ = await Speaker.resume(context)
}

fn set_up() {
  var rng = random.new(1), samples = List<F32>()
  for _ in 0..16_000 { samples.push(F32(rng.float() * 2.0 - 1.0)) }
  buffer = AudioBuffer(length: samples.size, sample_rate: 16_000)
  buffer.copy_to_channel(samples, 0)
  @hiss = buffer

  context = AudioContext()
  node = GainNode(context)
  node.connect(context.destination)
  @outlet = node
  @audio = context
}

pub fn play(event: starter.Event) {
  context = @audio else return
  if not @is_on { return }
  match event {
    :vented(_, units) if units >= puffs.sigh => sigh(context, units)
    :vented(_, units) => pop(context, units, 0.12)
    :joined(units) => pop(context, units * 4, 0.04)
    :touched => {
      tone(context, 190.0, 70.0, 0.16, 0.2)
      breath(context, 500.0, 1500.0, 0.14, 0.14)
    }
    :thumped => {
      tone(context, 130.0, 40.0, 0.25, 0.5)
      tone(context, 2100.0, 2050.0, 0.3, 0.03)
    }
  }
}

// A larger pocket has a deeper voice.
fn pop(context: AudioContext, units: Int, volume: F64) {
  if context.current_time < @last_pop + 0.06 { return }
  @last_pop = context.current_time
  pitch = 1600.0 / F64(units + 4).pow(0.3)
  tone(context, pitch, pitch * 1.9, 0.08, volume)
}

fn sigh(context: AudioContext, units: Int) {
  if context.current_time < @last_sigh + 0.3 { return }
  @last_sigh = context.current_time
  breath(context, 1300.0, 380.0, min(0.9 + F64(units) / 1500.0, 2.5), 0.45)
}

fn tone(context: AudioContext, from: F64, to: F64, seconds: F64, volume: F64) {
  source = OscillatorNode(context)
  slide(context, source.frequency, from, to, seconds)
  source.connect(envelope(context, seconds, volume))
  source.start()
  source.stop(context.current_time + seconds)
}

fn breath(context: AudioContext, from: F64, to: F64, seconds: F64, volume: F64) {
  source = AudioBufferSourceNode(context, buffer: @hiss, loop_value: true)
  throat = BiquadFilterNode(context, type: :bandpass, q: 1.6)
  slide(context, throat.frequency, from, to, seconds)
  source.connect(throat)
  throat.connect(envelope(context, seconds, volume))
  source.start()
  source.stop(context.current_time + seconds)
}

fn slide(context: AudioContext, pitch: AudioParam, from: F64, to: F64, seconds: F64) {
  pitch.set_value_at_time(from, context.current_time)
  pitch.exponential_ramp_to_value_at_time(to, context.current_time + seconds)
}

fn envelope(context: AudioContext, seconds: F64, volume: F64) -> GainNode {
  now = context.current_time
  node = GainNode(context)
  node.gain.set_value_at_time(0, now)
  node.gain.linear_ramp_to_value_at_time(volume, now + seconds * 0.12)
  node.gain.exponential_ramp_to_value_at_time(0.002, now + seconds)
  node.connect(@outlet else panic("the sound isn't set up"))
  node
}
