// Chimes and a voice, so that the sweep needn't watch the screen on the stairs.
import browser
import icons { Icon }
import storage

import ./desk
import ./rules/route
import ./rules/wording

pub port Voice {
  say(words: Str)
  hush()
}

pub data BrowserVoice {}

pub BrowserVoice is Voice {
  fn say(self, words: Str) {
    if window.supports("speechSynthesis") {
      window.speech_synthesis.speak(SpeechSynthesisUtterance(words))
    }
  }

  fn hush(self) {
    if window.supports("speechSynthesis") { window.speech_synthesis.cancel() }
  }
}

const rising = [659.0, 880.0]
const falling = [659.0, 523.0, 392.0]
const urgent = [988.0, 740.0, 988.0, 740.0]

live wanted = storage.slot("sound", true)
live call = wording.call(desk.form)
live called_id = route.called(desk.form)?.id
live is_behind = desk.form.is_in_round() and route.outlook(desk.form, desk.now).misses_a_stop()

var audio: AudioContext? = none

// Two stops in a row may have the same words.
task announce {
  restart on @call, @called_id

  words = copy (@call else return)
  Voice.hush()
  signal(words, if desk.form.stage is :review { falling[..] } else { rising[..] })
}

task warn {
  run while @is_behind

  signal("The stops won't fit the smoke.", urgent)
}

// A browser starts or resumes sound only after a press.
task hear_presses { document.on_click(_ => wake()) }

action wake() {
  restart if running

  if @audio is none and window.supports("AudioContext") { @audio = AudioContext() }
  context = copy (@audio else return)
  await context.resume() catch _ {}
}

fn signal(words: Str, notes: [F64]) {
  if not @wanted.value { return }
  Voice.say(words)
  context = @audio else return
  for at, frequency in notes {
    ring(context, frequency, context.current_time + F64(at) * 0.13)
  }
}

fn ring(context: AudioContext, frequency: F64, start: F64) {
  tone = OscillatorNode(context, frequency: frequency, type: :triangle)
  volume = GainNode(context)
  volume.gain.set_value_at_time(0.25, start)
  volume.gain.exponential_ramp_to_value_at_time(0.001, start + 0.4)
  tone.connect(volume)
  volume.connect(context.destination)
  tone.start(start)
  tone.stop(start + 0.4)
}

pub view SoundSwitch() {
  fn toggle() {
    @wanted.set(not @wanted.value)
    Voice.hush()
    signal("Sound is on.", rising)
  }

  <button class="plain" on.click={toggle()}>
    if @wanted.value {
      <Icon name={icons.volume_2}/>"Sound on"
    } else {
      <Icon name={icons.volume_x}/>"Sound off"
    }
  </button>
}
