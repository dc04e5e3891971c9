// Puts a story into words, choosing each pronoun, verb and article to suit where it now stands.
import unicode
import ./page { Line }
import ./story { Character, Clause, Noun, Phrase, Pronoun, Sentence, Story, Verb }
import ./tokens
import ./verbs

// Returns one line for each sentence.
pub fn tell(story: Story) -> List<Text> {
  claim result.size == story.sentences.size

  var teller = Teller { cast: story.cast }, lines = List<Text>()
  for sentence in story.sentences { lines.push(teller.tell_sentence(sentence)) }
  lines
}

type Teller { cast: [Character], line: Line = Line.new() }

// "She", "her" and "her ball".
type Case = subject | object | owner

fn Teller.tell_sentence(edit self, sentence: Sentence) -> Text {
  @line = Line.new()
  for clause in sentence.clauses { @say_clause(clause) }
  if sentence.turns.is_upright() { return sentence.typed }
  if tokens.is_shouted(sentence.typed) { unicode.upper(@line.text()) } else { @line.text() }
}

fn Teller.say_clause(edit self, clause: Clause) {
  for piece in clause.pieces {
    match piece {
      :word(word) => @line.add_word(word.text)
      :mark(text, attachment) => @line.add_mark(text, attachment)
      :verb(verb) => @say_verb(verb, clause.doer else panic("a verb only agrees with a doer"))
      :doer => @say_phrase(clause.doer else panic("a doer's place is filled"), :subject)
      :receiver => @say_phrase(clause.receiver else panic("a receiver's place is filled"), :object)
      :bystander(phrase) => @say_phrase(phrase, :object)
    }
  }
}

fn Teller.say_verb(edit self, verb: Verb, doer: Phrase) {
  traits = @cast[doer.who].traits
  if traits.pronoun is some(:i) {
    return @line.add_word(verbs.after_i(verb.singular.text, verb.plural.text))
  }

  is_plural = traits.is_plural or traits.pronoun is some(:you)
  @line.add_word(if is_plural { verb.plural.text } else { verb.singular.text })
}

fn Teller.say_phrase(edit self, phrase: Phrase, case: Case) {
  var place = case
  for at, noun in phrase.nouns {
    @say_noun(noun, if noun.joint is :owns { :owner } else { place })
    match noun.joint {
      :last | :owns => {}
      :preposition(word) => {
        @line.add_word(word)
        place = :object
      }
      :together => {
        @say_and(is_last: not phrase.nouns[at + 1..].any(next => next.joint is :together))
        place = case
      }
    }
  }
}

fn Teller.say_and(edit self, is_last: Bool) {
  if is_last { @line.add_word("and") } else { @line.add_mark(",", :left) }
}

fn Teller.say_noun(edit self, noun: Noun, case: Case) {
  if noun.words.is_empty() {
    pronoun = @cast[noun.who].traits.pronoun else panic("a pronoun's character has one")
    return @line.add_word(inflect(pronoun, case))
  }

  match noun.form {
    :a => @line.add_word("a")
    :some_of => @line.add_word("some")
    :the => @line.add_word("the")
    :counted | :bare | :pronoun | :reflexive => {}
  }

  for word in noun.words {
    if word.text == "," { @line.add_mark(",", :left) } else { @line.add_word(word.text) }
  }

  if case is :owner {
    is_plural = @cast[noun.who].traits.is_plural
      and noun.words.last() is some(last)
      and last.text.ends_with("s")
    @line.add_mark(if is_plural { "'" } else { "'s" }, :left)
  }
}

fn inflect(pronoun: Pronoun, case: Case) -> Str {
  match case {
    :subject => pronoun.subject
    :object => pronoun.object
    :owner => pronoun.owner
  }
}
