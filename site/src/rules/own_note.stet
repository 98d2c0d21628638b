// A note that the player writes.
import unicode
import ./letter { Letter }
import ./note { Note }
import ./weather { route_through }

pub table Flaw | advice: Str {
  unaddressed  | "Say who it's for."
  blank        | "Write something that you'll regret."
  too_long     | "That won't fit on the plane. Take some of it back."
}

pub type Draft = ready(Note) | flawed(Flaw)

pub fn compose(recipient: Str, text: Str) -> Draft {
  letter = Letter.write(text) else return :flawed(:too_long)
  if letter.words.is_empty() { return :flawed(:blank) }
  name = unicode.trim(recipient)
  if name.is_empty() { return :flawed(:unaddressed) }

  route =
    route_through([(:drizzle, 60.0), (:shower, 50.0), (:drizzle, 60.0), (:shower, 40.0)], 0.05)
  :ready(Note { recipient: name, text, hour: :dusk, route })
}

expect compose("Al", " \n") == :flawed(:blank)
expect compose("\u{a0}", "Oaf") == :flawed(:unaddressed)
expect compose("Al", "oaf ".repeat(90)) == :flawed(:too_long)

test "whatever can be composed can be flown" (text: Text) {
  :ready(note) = compose("Al", text) else return
  expect note.flight(0).letter.survivors().size == unicode.words(text).size
}
