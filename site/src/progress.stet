// The most hearts that each note has won, which the browser keeps between visits.
import json { Json }
import storage
import ./rules/notes { Note }

type Hearts = Int where 0 <= it <= 3

// The keys are the notes' titles.
data Progress { best: Map<Text, Hearts> = Map() }
Progress is Json

live saved = storage.slot("progress", Progress {})

pub fn best_for(note: Note) -> Int { @saved.value.best.get(note.title) else 0 }

pub fn record(note: Note, hearts: Hearts) {
  @saved.change(it => it.best[note.title] = max(hearts, it.best.get(note.title) else 0))
}
