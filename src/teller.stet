// Puts a story into words.
import ./page { Line }
import ./story { Sentence, Story }

// Returns one line for each sentence.
pub fn tell(story: Story) -> List<Text> {
  claim result.size == story.sentences.size

  story.sentences.map(tell_sentence)
}

fn tell_sentence(sentence: Sentence) -> Text {
  if sentence.turns.is_upright() { return sentence.typed }
  var line = Line.new()
  for clause in sentence.clauses {
    for piece in clause.pieces {
      if piece is :word(word) { line.add_word(word.text) }
      if piece is :mark(text, attachment) { line.add_mark(text, attachment) }
    }
  }

  line.text()
}
