// Works out what a typed sentence says: its doer, its verb and its receiver. Whatever doesn't fit
// that pattern is kept word for word, so no sentence is ever refused.
import ./capitals
import ./cast
import ./edges
import ./empty_it
import ./exclusions { Exclusions }
import ./idioms
import ./kinds
import ./links
import ./loose_pronouns
import ./namesakes
import ./nouns
import ./openers
import ./particles { Particle }
import ./phrases { Found }
import ./questions { Tag }
import ./scene { Role, Scene }
import ./speech
import ./story { Case, Character, Clause, Link, Phrase, Piece, Sentence, Twin, Verb, Who, Word }
import ./taking
import ./tokens { Token, Typed, key_at }
import ./transfers
import ./usage
import ./verbs
import ./vocabulary { is_taught }
import ./words { class }

pub fn read(typed: Typed, earlier: [Sentence], edit characters: List<Character>) -> Sentence {
  claim result.typed == typed.text and result.turns.is_upright() and not result.is_reworded

  last = typed.tokens.find_last_where(token => token.is_spoken or not token.is_full_stop())
  end = if last is some(at) { at + 1 } else { 0 }
  ending = typed.tokens[end..].map(token => token.text).join("")
  var sentence = Sentence { typed: typed.text, clauses: [], ending }
  var body = capitals.settle(typed.tokens[..end])
  var unquoted = speech.unquote(body)
  namesakes.capitalize(edit unquoted, typed.tokens, characters)
  unquoted = usage.mark(unquoted)
  idioms.mark(edit unquoted)
  kinds.mark(edit unquoted)
  empty_it.mark(edit unquoted, typed.tokens[..end])
  for at, token in unquoted {
    // Speech keeps the capitals that it was typed with.
    body[at] = if body[at].is_spoken {
      Token { ..token, text: body[at].text, is_spoken: true }
    } else {
      token
    }
  }

  if openers.read(body) is some((opener, size)) {
    sentence.opener = opener
    body.remove_range(0, size)
    unquoted.remove_range(0, size)
  }

  tag = questions.tag_of(body)
  tag_start = tag?.comma_at else body.size
  tag_tokens = body.split_off(tag_start)
  unquoted.truncate(tag_start)
  is_question = ending.contains("?")
    or tag is not none
    or (verbs.is_helper(key_at(body, 0)) and key_at(body, 0) is not "do" | "don't" | "have")
    or any at in 0..body.size { questions.question_at(body, at) is not none }
  var reader = Reader {
    tokens: body,
    unquoted,
    scene: Scene.after(earlier, characters),
    characters: replace(edit characters, []),
    is_question,
  }

  reader.read_clauses(edit sentence)
  characters = take reader.characters
  if tag is some(found) and edit sentence.clauses.last() is some(clause) {
    add_tag(edit clause, found, tag_tokens, edit characters)
  }

  sentence
}

// A tag that's about the doer follows the doer. Any other, as in "Mia hid, did you?", is only
// words.
fn add_tag(edit clause: Clause, tag: Tag, typed: [Token], edit characters: List<Character>) {
  clause.pieces.push(:mark(",", :left))
  var rest = typed[1..]
  if clause.doer?.who is some(who) and cast.take_pronoun(edit characters[who], tag.pronoun) {
    helper = rest[0].key
    (singular, plural) = verbs.agreeing_helper(helper) else (helper, helper)
    is_shouted = tokens.is_shouted(rest[0].text)
    clause.pieces.push(
      :tag(
        words.shouted_if(is_shouted, singular),
        words.shouted_if(is_shouted, plural),
        tokens.is_shouted(rest[1].text),
      )
    )
    rest = rest[2..]
  }

  for token in rest { clause.pieces.push(:word(Word { text: token.text })) }
}

type Reader {
  tokens: List<Token>,
  unquoted: List<Token>,  // the same, for looking inside speech
  characters: List<Character>,
  scene: Scene,
  is_question: Bool,
  at: Int = 0,
  particle: Particle? = none,            // of the latest verb that has one
  prepositions: Map<Int, Twin> = Map(),  // those that turn with their verbs, by place
  exclusions: Exclusions = Exclusions.new(),
  // The rest are about the clause that's being read.
  clause: Clause = Clause { pieces: [] },
  verb: Text = "",                  // the latest one, as it was written
  helped_form: verbs.Form? = none,  // its form, unless it's the first
  is_doer_whole: Bool = true,
  is_receiver_torn: Bool = false,  // so it stays where it is, and nobody else takes its part
}

fn Reader.key(self, ahead: Int = 0) -> Str { key_at(@tokens, @at + ahead) }

fn Reader.read_clauses(edit self, edit sentence: Sentence) {
  @scene.begin_event()
  @read_doer()
  is_plain = not @is_question and not @tokens[..@at].any(token => token.is_spoken)
  if is_plain and @clause.pieces.find(:doer) is some(place) {
    rest = @clause.pieces.split_off(place)
    sentence.setting.pieces = replace(edit @clause.pieces, rest)
  }

  // The "if" of "If Mia runs, Tom hides" is in no link, but it ties the clauses together.
  is_fixed =
    @is_question or @tokens.any(token => token.key is "if" | "unless" and not token.is_spoken)
  while @at < @tokens.size {
    doer = @clause.doer?.who
    is_shouted = @has_shouted_doer()
    before = links.Before {
      verb: @verb,
      helped_form: @helped_form,
      doer: doer.map(who => @characters[who].traits),
    }

    if links.link_at(@tokens, @at, before) is not some((link, end)) {
      @read_after_verb()
      continue
    }

    sentence.clauses.push(@finish_clause())
    sentence.links.push(Link { ..link, is_fixed: link.is_fixed or is_fixed })
    @at = end
    @scene.begin_event()
    if link.omits_doer {
      who = doer else panic("only a doer can be omitted")
      @set_doer(Phrase.pronoun_for(who, :pronoun, is_shouted), is_omitted: true)
      @read_verbs()
    } else {
      @read_doer()
    }
  }

  sentence.clauses.push(@finish_clause())
}

fn Reader.finish_clause(edit self) -> Clause {
  @verb = ""
  @helped_form = none
  @is_receiver_torn = false
  replace(edit @clause, Clause { pieces: [] })
}

// Reads as far as the verbs that follow the doer, or to the end if there's none.
fn Reader.read_doer(edit self) {
  start = @at
  @is_doer_whole = true
  while @at < @tokens.size {
    // This comes before the search for a doer, so the "it" of "It rained" never joins the cast.
    if links.has_no_doer(@tokens, @at) {
      @take_word()
      @verb = @key()
      return @take_word()
    }

    // The "after" of "After Mia fell, she cried" stays as it is when the events change places.
    if links.is_conjunction(@key()) and links.starts_clause(@tokens, @at + 1) {
      @keep(:word(Word { text: @tokens[@at].text }))
      continue
    }

    if questions.question_at(@tokens, @at) is some(question) {
      while @at < question.helper_at { @take_word() }
      return @read_verb_and_doer(question.doer)
    }

    if @speaker_after_verb() is some(found) { return @read_verb_and_doer(found) }

    // As in "to Tom" and "Let Tom go".
    is_object = (class(@key(-1)) is :preposition
        and not (links.is_conjunction(@key(-1)) and links.starts_clause(@tokens, @at)))
      or (@at > start and @key(-1) != "" and @tokens[@at - 1].usage is :verb(:base))
    if not is_object and phrases.doer_at(@tokens, @at, is_eager: true) is some(found) {
      @is_doer_whole = edges.is_whole_doer(@tokens, start, @at, found)
      @take_doer(found, verb_at: phrases.skip_adverbs(@tokens, found.end))
      return @read_verbs()
    }

    if phrases.phrase_at(@tokens, @at, :object) is some(found) {
      @take_bystander(found)
    } else {
      @take_word()
    }
  }
}

// The doer comes second in "Does the dog like cats?" and in `"Stop!" said Mia.`
fn Reader.read_verb_and_doer(edit self, doer: Found) {
  @take_first_verb()
  @is_doer_whole = not edges.is_counted_later(@tokens, doer)
  @take_doer(doer, verb_at: @at - 1)
  @read_helped_verbs()
}

fn Reader.speaker_after_verb(self) -> Found? {
  is_speaker = @tokens.get(@at - if @key(-1) == "," { 2 } else { 1 }) is some(token)
    and token.is_spoken
    and verbs.can_follow_doer(@key(), false)
  if is_speaker { phrases.phrase_at(@tokens, @at + 1, :subject) } else { none }
}

fn Reader.read_verbs(edit self) {
  first = phrases.skip_adverbs(@tokens, @at)
  while @at < first { @take_word() }
  @take_first_verb()
  @read_helped_verbs()
}

// Reads the rest of "could not have been chasing".
fn Reader.read_helped_verbs(edit self) {
  while verbs.is_helper(@verb) or verbs.is_be(@verb) {
    at = phrases.skip_adverbs(@tokens, @at)
    key = key_at(@tokens, at)
    forms = verbs.helped_forms(@verb)

    // "Did" is the only verb in "Mia did maths", but a question has another.
    is_new_verb = forms is [:base]
      and (@verb is not "do" | "does" | "did" or @clause.pieces.last() is some(:doer))
      and phrases.is_open(@tokens, at)
      and not phrases.is_known_noun(@tokens, at)
    form = forms.first_where(each => is_new_verb or verbs.is_form(key, each)) else return
    if usage.only_looks_like_verb(@tokens[at]) { return }
    while @at < at { @take_word() }
    @take_verb(form)
  }
}

fn Reader.read_after_verb(edit self) {
  if @key() == "to" and @is_infinitive() {
    @take_word()
    @take_verb(:base)
  } else if @key() == "hers" and @pronoun_twin() is not none {
    @take_word()
  } else if phrases.phrase_at(@tokens, @at, :object) is some(found) and not @is_quality(found) {
    receives = @receives(found)
    ruled_out: List<Who> = if receives and @clause.doer is some(doer) {
      @exclusions.for_receiver(found, doer.who)
    } else {
      []
    }

    is_receiver = receives and not @is_described_after(found)
    if is_receiver
        and (not empty_it.can_change_places(found.traits)
          or not edges.is_whole_receiver(@tokens, @at, found, @verb)
          or @would_only_move_shout(found)) {
      @is_receiver_torn = true
    }

    if is_receiver and @is_doer_whole and not @is_receiver_torn {
      @clause.receiver = @meet_object(found, :receiver, ruled_out)
      @clause.pieces.push(:receiver)
    } else {
      @take_bystander(found, ruled_out)
    }
  } else {
    @take_word()
  }
}

// In "Mia hurt HERSELF" there's nobody to change places with, and the shout stays where it is.
fn Reader.would_only_move_shout(self, found: Found) -> Bool {
  found.mentions is [only] and only.form is :reflexive and (only.is_shouted or @has_shouted_doer())
}

fn Reader.has_shouted_doer(self) -> Bool {
  @clause.doer is some(doer) and story.is_shouted_pronoun(doer.nouns)
}

// "To swing" and "to glomp the dog" have verbs, and "to school" doesn't.
fn Reader.is_infinitive(self) -> Bool {
  next = @key(1)
  if phrases.is_name(@tokens, @at + 1) or nouns.pronoun_of(next) is not none { return false }
  verbs.is_form(next, :base)
    or (class(next) is :open
      and not phrases.is_known_noun(@tokens, @at + 1)
      and phrases.phrase_at(@tokens, @at + 2, :object) is not none)
}

// In "the drink was fizzy", a word that we don't know is more likely a quality than a noun.
fn Reader.is_quality(self, found: Found) -> Bool {
  verbs.is_linking(@verb)
    and class(@key(-1)) is not :preposition
    and found.mentions.all(mention => {
      mention.form is :bare
        and mention.name is none
        and mention.traits.kind is :thing
        and not mention.traits.is_plural
    })
}

// "That were empty" would be left behind, and wouldn't suit whoever took the boxes' place.
fn Reader.is_described_after(self, found: Found) -> Bool {
  next = if key_at(@tokens, found.end) == "," { found.end + 1 } else { found.end }
  key_at(@tokens, next) is "who" | "which" | "that"
    and verbs.can_follow_doer(key_at(@tokens, next + 1), found.traits.is_plural)
}

fn Reader.receives(self, found: Found) -> Bool {
  doer = @clause.doer else return false
  if not empty_it.can_change_places(@characters[doer.who].traits)
      or @clause.receiver is not none
      or found.traits.kind is :time {
    return false
  }

  // The pirate in "Mia was a pirate" is Mia, and the lunch in "after lunch" is a time.
  before = @key(-1)
  is_bare_thing = found.traits.kind is :thing and found.mentions[0].form is :bare
  if before is "after" | "before" | "until" | "during" and is_bare_thing { return false }
  if class(before) is :preposition { return true }
  if verbs.is_be(@verb) or verbs.base_of(@verb) is some("become" | "seem") { return false }

  // In "Mia threw the ball to Tom", it's Tom who receives.
  link = phrases.skip_adverbs(@tokens, found.end)
  is_passed_on = found.traits.kind is :thing
    and key_at(@tokens, link) is "to" | "from" | "at" | "for"
    and phrases.phrase_at(@tokens, link + 1, :object)?.traits.kind
      is some(:person | :animal | :anyone)
  not is_passed_on
}

fn Reader.take_doer(edit self, found: Found, verb_at: Int) {
  numbered = phrases.numbered_by(key_at(@tokens, verb_at), found)
  @exclusions.begin_doer(@tokens, @at, found)
  if @exclusions.needs_scout(@tokens, @characters, @scene) { @exclusions.learn_from(@scout()) }
  ruled_out = @exclusions.for_doer(@characters, @scene)
  doer = cast.meet(edit @characters, @scene, numbered, :doer, ruled_out)
  @exclusions.note(doer, found.end)
  @set_doer(doer, is_omitted: false)
  @at = found.end
}

// Reads the whole sentence with no cast, only to find out who its receivers are.
fn Reader.scout(self) -> Exclusions {
  var scout = Reader {
    tokens: copy @tokens,
    unquoted: copy @unquoted,
    characters: [],
    scene: Scene.after([], []),
    is_question: @is_question,
    exclusions: Exclusions.of_scout(),
  }

  var draft = Sentence { typed: "", clauses: [] }
  scout.read_clauses(edit draft)
  take scout.exclusions
}

fn Reader.set_doer(edit self, take doer: Phrase, is_omitted: Bool) {
  @scene.add_doer(doer, @characters, is_omitted)
  @clause.doer = doer
  @clause.pieces.push(:doer)
}

fn Reader.take_bystander(edit self, found: Found, ruled_out: [Who] = []) {
  is_subject = nouns.is_subject_pronoun(@key()) or empty_it.is_told_as_subject(found.traits)
  case: Case = if is_subject { :subject } else { :object }
  phrase = @meet_object(found, :bystander, ruled_out)
  is_pronoun = case is :object and phrase.is_pronoun()
  @clause.pieces.push(
    if is_pronoun and phrase.who == @clause.doer?.who {
      :doer_again(phrase.nouns[0].form, phrase.nouns[0].is_shouted)
    } else if is_pronoun and phrase.who == @clause.receiver?.who {
      :receiver_again(phrase.nouns[0].form, phrase.nouns[0].is_shouted)
    } else {
      :bystander(phrase, case)
    }
  )
}

fn Reader.meet_object(edit self, found: Found, role: Role, ruled_out: [Who]) -> Phrase {
  others = @exclusions.for_object(@tokens, @at, found, ruled_out)
  phrase = cast.meet(edit @characters, @scene, found, role, others)
  @exclusions.note(phrase, found.end)
  @scene.add(phrase)
  @at = found.end
  phrase
}

// Takes the verb that has to agree with the doer, if it's one that can.
fn Reader.take_first_verb(edit self) {
  token = @tokens[@at]
  if verbs.agreeing_helper(token.key) is some((singular, plural)) {
    @keep(:verb(Verb {
      singular: form_of(token, singular, none),
      plural: form_of(token, plural, none),
    }))
  } else if verbs.is_helper(token.key) or verbs.is_past(token.key) {
    is_base = token.usage is :verb(:base)  // as in "we jump and shut it"
    @keep(:word(words.word(token, @verb_twin(if is_base { :base } else { :past }))))
  } else {
    is_singular = nouns.is_plural(token.key)  // "swings" is spelled the same either way
    base = if is_singular { verbs.guess_base(token.key) } else { token.key }
    third = if is_singular { token.key } else { verbs.conjugate(base, :third_person) }
    singular = form_of(token, third, @verb_twin(:third_person))
    @keep(:verb(Verb { singular, plural: form_of(token, base, @verb_twin(:base)) }))
  }

  @verb = token.key
}

// A form of the typed verb. If that was shouted, so are this and its twin.
fn form_of(typed: Token, text: Str, twin: Twin?) -> Word {
  words.word(Token { ..typed, text: words.shouted_if(tokens.is_shouted(typed.text), text) }, twin)
}

fn Reader.take_verb(edit self, form: verbs.Form) {
  @verb = @key()
  @helped_form = form
  twin = @verb_twin(form)
  @keep(:word(words.word(@tokens[@at], twin)))
}

fn Reader.verb_twin(edit self, read_form: verbs.Form) -> Twin? {
  base = try verbs.base_of(@tokens[@at].key)

  // "Got tickled" is spelled like the past, but has to become "got bitten".
  is_after_get = verbs.base_of(key_at(@unquoted, @at - 1)) == "get"
  is_done = read_form is :past and is_after_get and is_taught(:verb, base)
  form: verbs.Form = if is_done { :participle } else { read_form }
  is_spoken = @tokens[@at].is_spoken
  if base == "take"
      and taking.takes_creature(@unquoted, @at, is_spoken, @clause, @characters, @scene) {
    @unquoted[@at].is_in_idiom = true
  }

  is_defeat = idioms.is_defeat(@unquoted, @at)
  usual = if is_defeat {
    some(Twin { text: verbs.conjugate("win", form), way: :opposites })
  } else {
    verbs.twin(base, form)
  }

  var twin = verbs.as_taught(base, form, usual)
  if not is_defeat and particles.of_verb(@unquoted, @at, form) is some(particle) {
    @particle = particle
    twin = particle.verb_twin
  }

  if @unquoted[@at].is_in_idiom { return none }

  // "Took off" becomes "put on", which has no use for a "to". Nor has a verb from a lesson.
  if twin == usual {
    turning = if is_defeat {
      transfers.prepositions_of_defeat(@unquoted, @at)
    } else {
      transfers.prepositions_of(@unquoted, @at)
    }

    for (at, turned) in turning { @prepositions[at] = turned }
  }

  twin
}

fn Reader.take_word(edit self) {
  token = @tokens[@at]
  if token.mark is some(attachment) { return @keep(:mark(token.text, attachment)) }
  if @particle is some(particle) and particle.at == @at {
    word = words.word(token, particle.twin)
    return @keep(if particle.is_movable { :particle(word) } else { :word(word) })
  }

  if @prepositions.get(@at) is some(turned) { return @keep(:word(words.word(token, turned))) }
  twin = if token.usage is :verb(form) {
    @verb_twin(form)
  } else {
    usage.twin(token) else @pronoun_twin()
  }

  @keep(:word(words.word(token, twin)))
}

fn Reader.pronoun_twin(self) -> Twin? {
  loose_pronouns.twin(@tokens, @unquoted, @at, @characters, @scene)
}

fn Reader.keep(edit self, take piece: Piece) {
  @clause.pieces.push(piece)
  @at += 1
}
