// The parade's percussion, which is silent until it's asked for.
import browser
import ../rules/voting { Tally }

pub var is_on = false

// A browser allows sound only after a click or a key press, so this is made at the first one.
var audio: AudioContext? = none

pub fn toggle() {
  @is_on = not @is_on
  if @audio is none and window.supports("AudioContext") { @audio = AudioContext() }
  march()
}

// Each ballot is a knock, high for A and low for B, in time with the paddles. The gong is deeper if
// the head has lost.
pub fn count(tally: Tally) {
  for position, ballot in tally.ballots {
    strike(F64(position) / 7.0, if ballot.side == :left { 880.0 } else { 660.0 }, ring: 0.09)
  }

  pitch = if tally.winner() == tally.head { 262.0 } else { 147.0 }
  for overtone in [1.0, 1.51, 2.43] {
    strike(F64(tally.ballots.size) / 7.0 + 0.1, pitch * overtone, ring: 1.8 / overtone)
  }
}

pub fn march() {
  for beat in [0.0, 2.0, 3.0, 4.0, 6.0, 7.0, 8.0] {
    strike(beat * 0.16, 130.0, ring: 0.22, sag: 0.45)
  }
}

// A drum's pitch sags as it dies away, and a gong's doesn't.
fn strike(delay: F64, pitch: F64, ring: F64 = 0.2, sag: F64 = 1.0) {
  if not @is_on { return }
  context = @audio else return
  start = context.current_time + delay
  tone = OscillatorNode(context, type: :triangle)
  tone.frequency.set_value_at_time(pitch, start)
  tone.frequency.exponential_ramp_to_value_at_time(pitch * sag, start + ring)
  volume = GainNode(context)
  volume.gain.set_value_at_time(0.2, start)
  volume.gain.exponential_ramp_to_value_at_time(0.001, start + ring)
  tone.connect(volume)
  volume.connect(context.destination)
  tone.start(start)
  tone.stop(start + ring)
}
