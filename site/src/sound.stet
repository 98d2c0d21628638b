// The rain, the drops and the recipient's voice. It's all off until the player asks for it.
import browser
import random
import ./draw/rain { gloom_at }
import ./game
import ./reading
import ./rules/tone { count_of }
import ./voice { Voice }

pub var is_on = false

// A browser allows sound only after a click or a key press, so this is made when it's turned on.
var speaker: Speaker? = none

data Speaker { context: AudioContext, rain_volume: GainNode }

live drop_count = game.flight.letter.marks.size
live survivors = game.flight.letter.survivors()

// The hiss only needs to follow the weather roughly.
live loudness = if @is_on and game.phase == :flying {
  gloom_at(game.flight.route, game.flight.distance).round_to(1)
} else {
  0.0
}

live speech: Text? = if @is_on { reading.delivery?.words.join(" ") } else { none }

pub fn toggle() {
  @is_on = not @is_on
  if @speaker is none and window.supports("AudioContext") { @speaker = Speaker.start() }
}

fn Speaker.start() -> Speaker {
  context = AudioContext()
  hiss = AudioBufferSourceNode(context, buffer: white_noise(context), loop_value: true)
  muffle = BiquadFilterNode(context, type: :bandpass, frequency: 2200, q: 0.4)
  rain_volume = GainNode(context, gain: 0)
  hiss.connect(muffle)
  muffle.connect(rain_volume)
  rain_volume.connect(context.destination)
  hiss.start()
  Speaker { context, rain_volume }
}

fn white_noise(context: AudioContext) -> AudioBuffer {
  buffer = AudioBuffer(length: 2.0 * context.sample_rate, sample_rate: context.sample_rate)
  var rng = random.new(1)
  samples = List.filled_by(buffer.length, _ => F32(rng.float() * 2.0 - 1.0))
  buffer.copy_to_channel(Float32Array(samples), 0)
  buffer
}

fn play(frequency: F64, volume: F64, seconds: F64) {
  context = @speaker?.context else return
  now = context.current_time
  tone = OscillatorNode(context, frequency: frequency, type: :triangle)
  fade = GainNode(context)
  fade.gain.set_value_at_time(volume, now)
  fade.gain.exponential_ramp_to_value_at_time(0.001, now + seconds)
  tone.connect(fade)
  fade.connect(context.destination)
  tone.start(now)
  tone.stop(now + seconds)
}

task follow_the_rain {
  restart on @loudness

  if @speaker is some(speaker) {
    speaker.rain_volume.gain.set_target_at_time(0.14 * @loudness, speaker.context.current_time, 0.2)
  }
}

// A drop taps on the paper. A rude word goes with a chime, and a kind one with a groan.
task follow_the_letter {
  run while @is_on and game.phase == :flying

  loop {
    (drops, before) = (@drop_count, @survivors)
    await until @drop_count != drops
    play(500.0 + F64(Random.below(500)), 0.06, 0.05)
    if count_of(:rude, @survivors) < count_of(:rude, before) { play(1047.0, 0.2, 0.9) }
    if count_of(:kind, @survivors) < count_of(:kind, before) { play(147.0, 0.3, 0.7) }
  }
}

task read_aloud {
  restart on @speech

  if @speaker is none { return }
  Voice.hush()
  if @speech is some(words) { Voice.say(words) }
}
