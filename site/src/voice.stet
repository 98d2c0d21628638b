// The recipient's voice. It's a port so that a test can hear what's said.
import browser

pub port Voice {
  say(text: Str)
  hush()
}

// This is silent in a browser that can't speak.
pub data BrowserVoice {}

pub BrowserVoice is Voice {
  fn say(self, text: Str) {
    if can_speak() {
      window.speech_synthesis.speak(SpeechSynthesisUtterance(text))
    }
  }

  fn hush(self) {
    if can_speak() { window.speech_synthesis.cancel() }
  }
}

fn can_speak() -> Bool { window.supports("speechSynthesis") }
