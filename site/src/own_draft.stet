// What's been typed in "Write your own". It outlasts the dialog, so that it can be reworded after a
// flight, and a reload too. But an angry note mustn't be left for the browser's next user, and a
// closed tab comes back with its storage. So it's only stored while a reload is under way.
import browser
import json { Json }

// `left_at` is in milliseconds since 1970.
data Handover { recipient: Text, text: Text, left_at: Int }
Handover is Json { is_saved = true }

const handover_key = "draft"

pub var recipient = ""
pub var text = ""

pub fn address_to(name: Str) { @recipient = name }
pub fn write(note: Str) { @text = note }

task carry_over_reloads {
  take_over()
  loop {
    leaving = await window.next_pageswap()
    if leaving.activation?.navigation_type == :reload { hand_over() }
  }
}

fn hand_over() {
  handover = Handover { recipient: @recipient, text: @text, left_at: Clock.now().ms() }
  _ = Storage.set(:tab, handover_key, json.encode(handover))
}

fn take_over() {
  stored = Storage.get(:tab, handover_key)

  // Earlier releases kept the draft under the last two keys, and a restored tab may still have
  // them.
  for key in [handover_key, "recipient", "note"] { _ = Storage.set(:tab, key, none) }
  draft = json.try_decode<Handover>(stored else return) else return

  // A page is left after the one that replaces it has begun to load. So an older draft was meant
  // for a page that never started, and its tab may have been closed since.
  if F64(Clock.now().ms() - draft.left_at) > window.performance.now().ceil() { return }
  @recipient = draft.recipient
  @text = draft.text
}
