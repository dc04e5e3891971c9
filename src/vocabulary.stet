// Looks words up in the writer's lessons. Nearly every rule of grammar asks what kind a word is, so
// the lessons reach them all through a port.
import ./lessons { Kind, Lesson }
import ./nouns
import ./verbs
import ./words

pub port Taught {
  // The lesson of this kind that has the word, in any form.
  find(kind: Kind, key: Str) pure -> Entry?
  is_empty() pure -> Bool
}

pub fn is_taught(kind: Kind, key: Str) -> Bool { Taught.find(kind, key) is not none }

pub fn has_lesson(key: Str) -> Bool { Kind.all.any(kind => is_taught(kind, key)) }

// For tests of the grammar. The game always provides its own.
default Taught = Vocabulary.of([])

// The key is one form of the word, as "sang" is of "sing". A word that's kept has no opposite.
pub data Entry { key: Text, kind: Kind, word: Text, opposite: Text? }

// The entries are sorted by key, with a word before any other's form that's spelled like it.
pub type Vocabulary { pub readonly lessons: List<Lesson>, entries: List<Entry> }
  claim @entries == index(@lessons)

pub fn Vocabulary.of(lessons: [Lesson]) -> Vocabulary {
  claim result.lessons == lessons

  Vocabulary { lessons, entries: index(lessons) }
}

fn index(lessons: [Lesson]) -> List<Entry> {
  var entries = List<Entry>()
  for lesson in lessons {
    entries += entries_for(lesson.kind, lesson.word, lesson.opposite)
    if lesson.opposite is some(other) { entries += entries_for(lesson.kind, other, lesson.word) }
  }

  entries.sort_by(entry => (entry.key[..], entry.key != entry.word))
  entries
}

fn entries_for(kind: Kind, word: Str, opposite: Str?) -> List<Entry> {
  forms: List<Text> = match kind {
    :verb => verbs.Form.all.map(form => verbs.conjugate(word, form))
    :noun => [word, nouns.plural(word)]
    :adjective | :adverb => [word]
  }

  forms
    .filter(key => key == word or not is_grammar(key))
    .map(key => Entry { key, kind, word, opposite })
}

// The "does" of "Mia does" isn't the plural of "doe".
fn is_grammar(key: Str) -> Bool {
  verbs.is_helper(key)
    or nouns.pronoun_of(key) is not none
    or words.listed_class(key) is some(:determiner | :preposition | :adverb | :small_word)
}

pub Vocabulary is Taught {
  fn is_empty(self) -> Bool { @lessons.is_empty() }

  fn find(self, kind: Kind, key: Str) -> Entry? {
    for entry in @entries[@entries.partition_point(each => each.key < key)..] {
      if entry.key != key { break }
      if entry.kind == kind { return entry }
    }

    none
  }
}
