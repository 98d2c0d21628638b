pub shared type Listener { pub said: List<Text> = [], pub is_speaking: Bool = false }

pub Listener is Voice {
  fn say(edit self, text: Str) {
    @said.push(text)
    @is_speaking = true
  }

  fn hush(edit self) { @is_speaking = false }
}
