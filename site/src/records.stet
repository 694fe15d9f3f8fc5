// The most lanterns that have been lit in each carol, which the browser keeps.
import json { Json }
import storage
import ./rules/songbook { Song }

// The keys are the songs' names.
data Records { lanterns: Map<Text, Int> = Map() }
Records is Json

live saved = storage.slot("records", Records {})

pub fn best(song: Song) -> Int? { @saved.value.lanterns.get(song.name) }

pub fn note(song: Song, lit: Int) {
  @saved.change(it => it.lanterns[song.name] = max(lit, it.lanterns.get(song.name) else 0))
}
