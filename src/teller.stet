// Puts a story into words, choosing each pronoun, verb and article to suit where it now stands.
import ./erasing_text { Patch }
import ./listener { Listener }
import ./openers
import ./page { Line }
import ./story {
  Case, Character, Clause, Form, Joint, Link, Noun, Opener, Phrase, Piece, Pronoun, Sentence, Story,
  Turns, Verb, Who, Word,
}
import ./tokens
import ./verbs
import ./vocabulary { Taught, Vocabulary }
import ./words

// Returns one line for each sentence.
pub fn tell(story: Story, taught: Vocabulary) -> List<Text> {
  claim result.size == story.sentences.size
  claim every at, sentence in story.sentences {
    if is_undisturbed(story, at) { result[at] == sentence.typed }
  }

  var teller = Teller.new(story.cast, ever_a_pronoun(story)), lines = List<Text>()

  // Only a sentence that time has put in front of another can take over its "a" or its opener.
  overtaker = story.sentences.find_where(sentence => sentence.turns.time) else story.sentences.size
  for at, opener in openers.arrange(story.sentences) {
    with Taught = taught {
      lines.push(teller.tell_sentence(story.sentences[at], opener, is_overtaken: at > overtaker))
    }
  }

  lines
}

// The nouns that a swing would give for this pronoun, to someone who has heard the story so far.
// Nothing else may be left to say whose they are, so they have all their owners.
pub fn nouns_for(
  pronoun: Noun,
  case: Case,
  cast: [Character],
  listener: Listener,
  taught: Vocabulary,
) -> List<Noun> {
  var teller = Teller { ..Teller.new(cast, Set()), listener, is_in_place: false }
  with Taught = taught {
    teller.describe(pronoun.who, if pronoun.joint is :owns { :owner } else { case }, :full)
  }

  var nouns = speaker_last(teller.said, cast)
  nouns[nouns.size - 1].joint = pronoun.joint
  nouns.map(noun => Noun { ..noun, spot: pronoun.spot, is_recalled: true })
}

// The sentence at this place is in the world where it was written, no erase has reworded it, and
// nothing in front of it was written with time running the other way.
pub spec fn is_undisturbed(story: Story, at: Int) -> Bool {
  0 <= at < story.sentences.size
    and story.sentences[at].turns == Turns {}
    and not story.sentences[at].is_reworded
    and every earlier in 0..at { not story.sentences[earlier].turns.time }
}

// We only use pronouns for the characters that the writer did.
fn ever_a_pronoun(story: Story) -> Set<Who> {
  var found = Set<Who>()
  for sentence in story.sentences {
    for phrase in sentence.phrases() {
      found.extend(phrase.nouns.filter(noun => noun.words.is_empty()).map(noun => noun.who))
    }
  }

  found
}

type Teller {
  cast: [Character],
  pronounced: Set<Who>,
  noun_counts: Map<Text, Int> = Map(),    // how many dogs there are, and so on
  first_of_kind: Map<Text, Who> = Map(),  // the first that the writer called "a dog", and so on
  overtaken_kinds: Set<Text> = Set(),     // those where another dog has been met before that one
  listener: Listener = Listener.new(),
  // The rest are about the sentence that's being told.
  line: Line = Line.new(),
  is_in_place: Bool = true,   // nobody has moved, so the writer's own pronouns still work
  is_sideways: Bool = false,  // unless a noun has turned into a he or a she
  is_repaired: Bool = false,  // it has an article or an opener that the writer didn't choose
  is_doer_they: Bool = false,
  is_doer_shouted: Bool = false,  // the latest one that was said
  patches: List<Patch> = [],
  // These are about the latest pronoun that was spelled out.
  spelled_out: Set<Who> = Set(),
  said: List<Noun> = [],
}

fn Teller.new(cast: [Character], take pronounced: Set<Who>) -> Teller {
  var teller = Teller { cast, pronounced }
  for who, character in cast {
    noun = character.description.last() else continue
    teller.noun_counts.increment(noun.text)
    if character.form is :a { _ = teller.first_of_kind.get_or_insert(noun.text, who) }
  }

  teller
}

fn Teller.tell_sentence(
  edit self,
  sentence: Sentence,
  opener: Opener?,
  is_overtaken: Bool,
) -> Text {
  claim if sentence.turns == Turns {} and not is_overtaken and not sentence.is_reworded {
    result == sentence.typed
  }

  @listener.begin_sentence()
  @line = Line.new()
  @is_in_place = sentence.is_in_place()
  @is_sideways = sentence.turns.opposites
  @is_repaired = opener != sentence.opener
  @is_doer_they = false
  @is_doer_shouted = false
  @patches.clear()
  if opener is some(said) {
    @line.add_word(said.word.text)
    if said.has_comma { @line.add_mark(",", :left) }
  }

  for piece in sentence.setting.pieces { @say_piece(piece, sentence.setting) }
  for at, clause in sentence.clauses {
    link = if at == 0 { Link {} } else { sentence.links[at - 1] }
    if link.pause is some(mark) {
      @line.add_mark(mark, if tokens.is_dash(mark) { :neither } else { :left })
    }

    if not link.text.is_empty() { @line.add_word(link.text) }
    @say_clause(clause, link.omits_doer)
  }

  @line.finish(sentence.ending)

  // In its own world a sentence is told just as it was typed, unless a sentence that has landed in
  // front of it has taken over an introduction or an opener.
  if sentence.turns.is_upright() and not (is_overtaken and @is_repaired) {
    if not sentence.is_reworded { return sentence.typed }
    if erasing_text.patched(sentence, @patches, @line) is some(text) { return text }
  }

  @line.text(tokens.is_shouted(sentence.typed))
}

fn Teller.say_clause(edit self, clause: Clause, may_omit_doer: Bool) {
  for at, piece in clause.pieces {
    if at == 0
        and may_omit_doer
        and piece is :doer
        and clause.doer?.who == @listener.last_doer
        and @adds_nothing(doer_of(clause).nouns)
        and (@is_doer_shouted or not story.is_shouted_pronoun(doer_of(clause).nouns)) {
      @listener.hear_doer(doer_of(clause).who)
    } else {
      @say_piece(piece, clause)
    }
  }

  @listener.end_clause()
}

fn Teller.say_piece(edit self, piece: Piece, clause: Clause) {
  match piece {
    :word(word) => @line.add_word(word.text)
    :mark(text, attachment) => @line.add_mark(text, attachment)
    :particle(word) => @line.add_particle(word.text)
    :verb(verb) => @say_verb(verb, doer_of(clause))
    :doer => @say_doer(doer_of(clause))
    :receiver => @say_object(receiver_of(clause), is_receiver: true)
    :doer_again(form, is_shouted) =>
      @say_object(Phrase.pronoun_for(doer_of(clause).who, form, is_shouted), is_receiver: false)
    :receiver_again(form, is_shouted) =>
      @say_object(Phrase.pronoun_for(receiver_of(clause).who, form, is_shouted), is_receiver: false)
    :tag(singular, plural, is_shouted) =>
      @say_tag(singular, plural, doer_of(clause).who, is_shouted)
    :bystander(phrase, :object) => @say_object(phrase, is_receiver: false)
    :bystander(phrase, case) => @say_in_full(phrase, case)
  }
}

fn doer_of(clause: Clause) -> read Phrase { clause.doer else panic("the clause has a doer") }

fn receiver_of(clause: Clause) -> read Phrase {
  clause.receiver else panic("the clause has a receiver")
}

fn Teller.say_verb(edit self, verb: Verb, doer: Phrase) {
  traits = @cast[doer.who].traits
  is_before_doer = @listener.doer is none
  if traits.pronoun is some(:i) {
    return @line.add_word(with_i(verb.singular.text, verb.plural.text, is_before_doer))
  }

  // One person can be "they", as in "Sam runs. They run."
  is_they = if is_before_doer {
    @pronoun_for(doer.who, doer.nouns, :subject) is some(:they)
  } else {
    @is_doer_they
  }

  is_plural = traits.is_plural or traits.pronoun is some(:you) or is_they
  @line.add_word(if is_plural { verb.plural.text } else { verb.singular.text })
}

fn with_i(singular: Str, plural: Str, is_before: Bool) -> Text {
  words.in_case_of(singular, verbs.with_i(singular.lower_ascii(), plural, is_before))
}

// Someone whose pronoun we don't know is "they".
fn Teller.say_tag(edit self, singular: Str, plural: Str, doer: Who, is_shouted: Bool) {
  pronoun = @cast[doer].pronoun() else :they
  @line.add_word(match pronoun {
    :i => with_i(singular, plural, is_before: true)
    :he | :she | :it => singular
    :you | :we | :they => plural
  })

  @say_pronoun(doer, words.shouted_if(is_shouted, pronoun.subject))
}

fn Teller.say_doer(edit self, doer: Phrase) {
  pronoun = @pronoun_for(doer.who, doer.nouns, :subject)
  @is_doer_they = pronoun is some(:they)
  @is_doer_shouted = story.is_shouted_pronoun(doer.nouns)
  if pronoun is some(chosen) {
    @say_pronoun(doer.who, words.shouted_if(@is_doer_shouted, chosen.subject))
  } else {
    @say_in_full(Phrase { ..doer, nouns: speaker_last(doer.nouns, @cast) }, :subject)
  }

  @listener.hear_doer(doer.who)
}

// "Me and Tom" makes a doer as "Tom and I".
fn speaker_last(nouns: [Noun], cast: [Character]) -> List<Noun> {
  [first, .., last] = nouns else return copy nouns
  if first.joint is not :together or cast[first.who].traits.pronoun is not some(:i) {
    return copy nouns
  }

  nouns[1..nouns.size - 1] + [Noun { ..last, joint: :together }, Noun { ..first, joint: :last }]
}

fn Teller.say_object(edit self, phrase: Phrase, is_receiver: Bool) {
  is_shouted = story.is_shouted_pronoun(phrase.nouns)

  // "Mia hid it behind her" can stay as it is, but "Mia pushed her" would be someone else.
  is_reflexive = (phrase.nouns is [only] and only.form is :reflexive)
    or (is_receiver
      and not @is_in_place
      and phrase.who == @listener.doer
      and @adds_nothing(phrase.nouns))
  if is_reflexive and @cast[phrase.who].pronoun() is some(pronoun) {
    return @say_object_pronoun(phrase.who, words.shouted_if(is_shouted, pronoun.reflexive))
  }

  // "There was a dog" never becomes "There was it".
  is_presented = not @is_in_place and verbs.is_be(@line.last_text().lower_ascii())
  if not is_presented and @pronoun_for(phrase.who, phrase.nouns, :object) is some(pronoun) {
    @say_object_pronoun(phrase.who, words.shouted_if(is_shouted, pronoun.object))
  } else {
    @say_in_full(phrase, :object)
  }
}

// Whether one pronoun could stand for these nouns. It would lose the shout of "MY hat".
fn Teller.adds_nothing(self, nouns: [Noun]) -> Bool {
  nouns.all(noun => @listener.knows_all_of(noun) and (nouns.size == 1 or not noun.is_shouted))
}

// The pronoun to say in place of these nouns, if one would do. It's near if its character is in the
// same phrase, as in "a girl and her dog".
fn Teller.pronoun_for(
  self,
  who: Who,
  nouns: [Noun],
  case: Case,
  is_near: Bool = false,
) -> Pronoun? {
  character = @cast[who]
  pronoun = try character.pronoun()
  was_pronoun = nouns is [only] and only.words.is_empty()
  if was_pronoun and (character.is_nameless() or pronoun is :we) { return pronoun }
  if was_pronoun and @is_in_place {
    is_unclear =
      @is_sideways and not is_near and @listener.would_now_mistake(@cast, who, pronoun, case)
    return if is_unclear { none } else { pronoun }
  }

  is_wanted = not @is_in_place and (was_pronoun or @pronounced.has(who)) and @adds_nothing(nouns)
  if is_wanted and @listener.would_understand(@cast, who, pronoun, case) { pronoun } else { none }
}

fn Teller.say_pronoun(edit self, who: Who, text: Str) {
  @line.add_word(text)
  @listener.hear(who)
}

fn Teller.say_object_pronoun(edit self, who: Who, text: Str) {
  @line.add_object_pronoun(text)
  @listener.hear(who)
}

fn Teller.say_in_full(edit self, phrase: Phrase, case: Case) {
  var place = case
  for at, noun in phrase.nouns {
    is_owned = at > 0 and phrase.nouns[at - 1].joint is :owns
    noun_case: Case = if noun.joint is :owns { :owner } else { place }
    may_shorten = noun.words.is_empty() or (noun.joint is :owns and not is_owned)
    start = @line.size()
    is_near = noun.words.is_empty() and phrase.nouns[..at].any(earlier => earlier.who == noun.who)
    if may_shorten and @pronoun_for(noun.who, [noun], noun_case, is_near) is some(pronoun) {
      is_reflexive = noun.form is :reflexive and (@is_in_place or noun.who == @listener.doer)
      text = if is_reflexive { pronoun.reflexive } else { pronoun.in_case(noun_case) }
      @say_pronoun(noun.who, words.shouted_if(noun.is_shouted, text))
    } else if noun.words.is_empty() {
      @spelled_out.clear()
      @said.clear()
      @describe(noun.who, noun_case, :usual)
    } else if noun.is_recalled and not noun.spelling.is_empty() {
      @say_name(noun.who, noun.spelling, noun_case)
    } else {
      _ = @say_noun(noun, noun_case)
    }

    if noun.is_recalled and noun.spot is some(spot) {
      is_plural = @cast[phrase.who].traits.is_plural
      @patches.push(Patch { spot, start, end: @line.size(), is_plural })
    }

    match noun.joint {
      :last | :owns => {}
      :preposition(word) => {
        @line.add_word(word)
        place = :object
      }
      :together => {
        @say_and(is_last: not phrase.nouns[at + 1..].any(next => next.joint is :together))
        place = case
      }
    }
  }

  @listener.hear(phrase.who)
}

fn Teller.say_and(edit self, is_last: Bool) {
  if is_last { @line.add_word("and") } else { @line.add_mark(",", :left) }
}

// A brief description leaves out the owner, so that owners of owners don't pile up. A usual one has
// a brief owner. Each of a group is described in full, with every owner that the writer gave them.
type Detail = brief | usual | full

// Spells out a character for whom the writer's pronoun no longer works.
fn Teller.describe(edit self, who: Who, case: Case, detail: Detail) {
  character = @cast[who]
  if character.is_nameless() {
    pronoun = character.pronoun() else panic("a nameless character came from a pronoun")
    @note(Noun { who, form: :pronoun }, case)
    return @say_pronoun(who, pronoun.in_case(case))
  }

  if not character.members.is_empty() { return @describe_group(who, case) }

  // Owners may go round in a circle, as in "A dog and Tom ran. Their dog hid".
  is_brief = detail is :brief or @spelled_out.has(who)
  @spelled_out.add(who)
  if character.name is not none {
    // "My friend Zoe" is Zoe, but "my Grandma" isn't just any Grandma.
    if detail is :full
        and not is_brief
        and character.description.is_empty()
        and character.any_owner() is some(owner) {
      @say_owner(owner, :full)
    }

    spelling = character.spelling
    @note(Noun { who, form: :bare, words: spelling.map(text => Word { text }), spelling }, case)
    return @say_name(who, spelling, case)
  }

  var noun = Noun { who, form: :the, words: @reminder_of(who) }
  given = if detail is :full { character.any_owner() } else { character.owner }
  if given is some(owner) and not is_brief {
    @say_owner(owner, if detail is :full { :full } else { :brief })
    noun.form = :bare
  } else if character.owner is none and character.form is :bare {
    // "Cake" is "the cake" the second time, but "mum" is still "mum".
    is_like_name = character.description.size == 1
      and not character.traits.is_plural
      and character.traits.kind is not :thing
    if is_like_name or not @listener.has_met(who) { noun.form = :bare }
  }

  is_new = not @listener.has_met(who)
  noun.form = @say_noun(noun, case)
  @note(noun, case)
  if is_new and not is_brief and case is not :owner and character.made_of is some(part) {
    @line.add_word("of")
    @join(:preposition("of"))
    @describe(part, :object, :brief)
  }
}

fn Teller.describe_group(edit self, who: Who, case: Case) {
  members = @cast[who].members
  for at, member in members {
    is_last = at == members.size - 1
    member_case: Case = if case is :owner and not is_last { :object } else { case }
    if at > 0 {
      @say_and(is_last)
      @join(:together)
    }

    if at > 0 and shares_owner(@cast[member], @cast[members[at - 1]]) {
      noun = Noun { who: member, form: :bare, words: @reminder_of(member) }
      _ = @say_noun(noun, member_case)
      @note(noun, member_case)
    } else {
      @describe(member, member_case, :full)
    }
  }

  @listener.hear(who)
}

fn Teller.note(edit self, take noun: Noun, case: Case) {
  @said.push(Noun { ..noun, joint: if case is :owner { :owns } else { :last } })
}

fn Teller.join(edit self, take joint: Joint) { @said[@said.size - 1].joint = joint }

// As "dad" does in "my mum and dad", and doesn't in "my mum and my dad".
fn shares_owner(member: Character, previous: Character) -> Bool {
  member.form is :bare
    and member.later_owner is not none
    and member.later_owner == previous.any_owner()
    and member.name is none
    and previous.name is none
}

// Once it has been met, "another big brown dog" is only "dog", unless there are other dogs.
fn Teller.reminder_of(self, who: Who) -> List<Word> {
  description = @cast[who].description
  [.., noun] = description else panic("a described character has a noun")
  if not @listener.has_met(who) { return description }
  is_alone = @noun_counts.get(noun.text) == 1
  description[..description.size - 1].filter(word => {
    class = words.class(word.text)
    is_quantity = class is :determiner or word.text is "lot" | "lots" | "of"
    not is_quantity and (not is_alone or (class is :open and word.text != ","))
  }) + [noun]
}

fn Teller.say_owner(edit self, who: Who, detail: Detail) {
  if @pronoun_for(who, [Noun { who, form: :pronoun }], :owner) is some(pronoun) {
    @note(Noun { who, form: :pronoun }, :owner)
    @say_pronoun(who, pronoun.owner)
  } else {
    @describe(who, :owner, detail)
  }
}

fn Teller.say_name(edit self, who: Who, spelling: [Text], case: Case) {
  @line.add_name(spelling.join(" "), if case is :owner { "'s" } else { "" })
  @listener.hear(who, spelling)
}

// Returns the form that it was said in.
fn Teller.say_noun(edit self, noun: Noun, case: Case) -> Form {
  form = @in_turn(noun.who, @article_for(noun))
  if form != noun.form { @is_repaired = true }
  match form {
    :a => @line.add_word("a")
    :another => @line.add_word("another")
    :some_of => @line.add_word("some")
    :the => @line.add_word("the")
    :counted | :bare | :pronoun | :reflexive => {}
  }

  for word in noun.words {
    if word.text == "," { @line.add_mark(",", :left) } else { @line.add_word(word.text) }
  }

  if case is :owner {
    ends_in_s = @cast[noun.who].traits.is_plural and @line.last_text().ends_with("s")
    @line.add_mark(if ends_in_s { "'" } else { "'s" }, :left)
  }

  @listener.hear(noun.who, noun.words.map(word => word.text))
  form
}

// A character who was introduced with "a" has that at their first mention, and "the" afterward.
fn Teller.article_for(self, noun: Noun) -> Form {
  character = @cast[noun.who]
  if @listener.has_met(noun.who) {
    return if noun.form.is_indefinite() { :the } else { noun.form }
  }

  if noun.form is not :the or not character.form.is_indefinite() { return noun.form }
  if character.form is :another { return :another }
  if noun.words.first() is some(first) and words.class(first.text) is :number { return :counted }
  if character.traits.is_plural or character.form is :some_of { :some_of } else { :a }
}

// If "another dog" is met before the "a dog" that it came after, they exchange articles.
fn Teller.in_turn(edit self, who: Who, form: Form) -> Form {
  character = @cast[who]
  kind = character.description.last() else return form
  first = @first_of_kind.get(kind.text) else return form
  if character.traits.is_plural or @listener.has_met(first) { return form }
  is_overtaken = @overtaken_kinds.has(kind.text)
  if form is :another and first < who and not is_overtaken {
    @overtaken_kinds.add(kind.text)
    return :a
  }

  if form is :a and who == first and is_overtaken { :another } else { form }
}
