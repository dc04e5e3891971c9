// The words that place a sentence in its story, such as "First", "Then" and "In the end".
import ./links
import ./story { Opener, Sentence, Twin, Word }
import ./tokens { Token, key_at }

// Each start with the finish that it becomes. Where one is in two pairs, the first decides.
const bookends = [
  ("first of all", "last of all"),
  ("once upon a time", "in the end"),
  ("in the beginning", "in the end"),
  ("at first", "at last"),
  ("first", "finally"),
  ("first", "lastly"),
]

// These lead on from the sentence before.
const steps = [
  "and then", "but then", "so then", "after that", "afterwards", "the next day", "later on",
  "later", "then", "next", "soon", "and", "but", "so",
]

// The opener at the start of the sentence, and how many tokens it has.
pub fn read(sentence: [Token]) -> (Opener, Int)? {
  for (start, finish) in bookends {
    if opener_of(sentence, start, Twin { text: finish, way: :time }) is some(found) { return found }
    if opener_of(sentence, finish, Twin { text: start, way: :time }) is some(found) { return found }
  }

  for step in steps {
    twin = if sentence.first() is some(first) and first.key == step {
      first.effect.twin(none)
    } else {
      none
    }

    if opener_of(sentence, step, twin) is some(found) { return found }
  }

  none
}

fn opener_of(sentence: [Token], text: Str, twin: Twin?) -> (Opener, Int)? {
  size = text.words().count()
  if sentence.first_items(size).map(token => token.key).join(" ") != text { return none }
  has_comma = key_at(sentence, size) == ","

  // "Next to the slide" and "So much fun" have no opener.
  if not has_comma and not links.starts_clause(sentence, size) { return none }
  (Opener { word: Word { text, twin }, has_comma }, if has_comma { size + 1 } else { size })
}

fn is_step(opener: Opener?) -> Bool { opener is some(found) and found.word.twin?.way != :time }

fn is_start(opener: Opener?) -> Bool {
  opener is some(found) and bookends.any(((start, _)) => start == found.word.text)
}

// The opener to say before each sentence, given the order that they're now in.
pub fn arrange(sentences: [Sentence]) -> List<Opener?> {
  claim result.size == sentences.size

  var openers = sentences.map(sentence => sentence.opener)

  // "Once upon a time" stays ahead of the sentences that have landed in front of it.
  start = openers.find_where(opener => is_start(opener)) else 0
  if start > 0
      and sentences[..start].all(sentence => sentence.turns.time)
      and sentences[0].clauses.any(clause => clause.doer is not none)
      and (openers[0] is none or is_step(openers[0])) {
    openers[start] = none
  }

  // A "then" stands between two sentences, so "A. Then B." goes backwards as "B. Then A."
  for at in reverse 0..sentences.size {
    if not sentences[at].turns.time or not is_step(openers[at]) { continue }
    if openers.get(at + 1) is some(none) { openers.swap(at, at + 1) }
    if at == 0 { openers[0] = none }
  }

  if start > 0 and not is_start(openers[start]) { openers[0] = sentences[start].opener }
  openers
}
