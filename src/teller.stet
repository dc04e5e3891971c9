// Puts a story into words, choosing each pronoun, verb and article to suit where it now stands.
import unicode
import ./page { Line }
import ./story { Character, Clause, Form, Noun, Phrase, Pronoun, Sentence, Story, Verb, Who }
import ./tokens
import ./verbs
import ./words

// Returns one line for each sentence.
pub fn tell(story: Story) -> List<Text> {
  claim result.size == story.sentences.size

  var teller = Teller { cast: story.cast }, lines = List<Text>()
  for sentence in story.sentences { lines.push(teller.tell_sentence(sentence)) }
  lines
}

type Teller {
  cast: [Character],
  met: Set<Who> = Set(),
  line: Line = Line.new(),
  is_repaired: Bool = false,  // whether this line has an article that the writer didn't choose
}

// "She", "her" and "her ball".
type Case = subject | object | owner

fn Teller.tell_sentence(edit self, sentence: Sentence) -> Text {
  @line = Line.new()
  @is_repaired = false
  for clause in sentence.clauses { @say_clause(clause) }

  // In its own world a sentence is told just as it was typed, unless a sentence that has landed in
  // front of it has already introduced someone.
  if sentence.turns.is_upright() and not @is_repaired { return sentence.typed }
  if tokens.is_shouted(sentence.typed) { unicode.upper(@line.text()) } else { @line.text() }
}

fn Teller.say_clause(edit self, clause: Clause) {
  for piece in clause.pieces {
    match piece {
      :word(word) => @line.add_word(word.text)
      :mark(text, attachment) => @line.add_mark(text, attachment)
      :verb(verb) => @say_verb(verb, clause.doer else panic("a verb only agrees with a doer"))
      :doer => @say_phrase(clause.doer else panic("a doer's place is filled"), :subject)
      :receiver => @say_phrase(clause.receiver else panic("a receiver's place is filled"), :object)
      :bystander(phrase) => @say_phrase(phrase, :object)
    }
  }
}

fn Teller.say_verb(edit self, verb: Verb, doer: Phrase) {
  traits = @cast[doer.who].traits
  if traits.pronoun is some(:i) {
    return @line.add_word(verbs.after_i(verb.singular.text, verb.plural.text))
  }

  is_plural = traits.is_plural or traits.pronoun is some(:you)
  @line.add_word(if is_plural { verb.plural.text } else { verb.singular.text })
}

fn Teller.say_phrase(edit self, phrase: Phrase, case: Case) {
  var place = case
  for at, noun in phrase.nouns {
    @say_noun(noun, if noun.joint is :owns { :owner } else { place })
    match noun.joint {
      :last | :owns => {}
      :preposition(word) => {
        @line.add_word(word)
        place = :object
      }
      :together => {
        @say_and(is_last: not phrase.nouns[at + 1..].any(next => next.joint is :together))
        place = case
      }
    }
  }
}

fn Teller.say_and(edit self, is_last: Bool) {
  if is_last { @line.add_word("and") } else { @line.add_mark(",", :left) }
}

fn Teller.say_noun(edit self, noun: Noun, case: Case) {
  if noun.words.is_empty() {
    pronoun = @cast[noun.who].traits.pronoun else panic("a pronoun's character has one")
    return @line.add_word(inflect(pronoun, case))
  }

  form = @article_for(noun)
  if form != noun.form { @is_repaired = true }
  @met.add(noun.who)
  match form {
    :a => @line.add_word("a")
    :some_of => @line.add_word("some")
    :the => @line.add_word("the")
    :counted | :bare | :pronoun | :reflexive => {}
  }

  for word in noun.words {
    if word.text == "," { @line.add_mark(",", :left) } else { @line.add_word(word.text) }
  }

  if case is :owner {
    is_plural = @cast[noun.who].traits.is_plural
      and noun.words.last() is some(last)
      and last.text.ends_with("s")
    @line.add_mark(if is_plural { "'" } else { "'s" }, :left)
  }
}

// A character who was introduced with "a" has that at their first mention, and "the" afterward.
fn Teller.article_for(self, noun: Noun) -> Form {
  character = @cast[noun.who]
  if @met.has(noun.who) {
    return if noun.form.is_indefinite() { :the } else { noun.form }
  }

  if noun.form is not :the or not character.form.is_indefinite() { return noun.form }
  if noun.words.first() is some(first) and words.class(first.text) is :number { return :counted }
  if character.traits.is_plural or character.form is :some_of { :some_of } else { :a }
}

fn inflect(pronoun: Pronoun, case: Case) -> Str {
  match case {
    :subject => pronoun.subject
    :object => pronoun.object
    :owner => pronoun.owner
  }
}
