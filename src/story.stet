// A story as the swings see it: who did what to whom, and in what order. It doesn't fix the wording
// of pronouns, verbs and articles, which the teller chooses each time that the story is told.

pub type Way = roles | opposites | time

// The ways in which something is inside out.
pub data Turns { roles: Bool = false, opposites: Bool = false, time: Bool = false }

pub fn Turns.has(self, way: Way) -> Bool {
  match way {
    :roles => @roles
    :opposites => @opposites
    :time => @time
  }
}

pub fn Turns.is_upright(self) -> Bool { not (@roles or @opposites or @time) }

// A word carries its own twin, and a swing exchanges the two. If the twin were looked up at each
// swing, "little" would go over as "big" and come back as "small".
pub data Word { text: Text, twin: Twin? = none }
pub data Twin { text: Text, way: Way }

pub table Pronoun | subject: Str | object: Str | owner: Str | reflexive: Str {
  i               | "I"          | "me"        | "my"       | "myself"
  you             | "you"        | "you"       | "your"     | "yourself"
  he              | "he"         | "him"       | "his"      | "himself"
  she             | "she"        | "her"       | "her"      | "herself"
  it              | "it"         | "it"        | "its"      | "itself"
  we              | "we"         | "us"        | "our"      | "ourselves"
  they            | "they"       | "them"      | "their"    | "themselves"
}

// "She", "her" and "her ball".
pub type Case = subject | object | owner

pub fn Pronoun.in_case(self, case: Case) -> Str {
  match case {
    :subject => @subject
    :object => @object
    :owner => @owner
  }
}

// "Somebody" and "nothing" are `anyone`, and "the morning" is a `time`. The "it" of "it was my
// turn" is `empty`, and empty_it.stet has its rules.
pub type Kind = person | animal | thing | anyone | time | empty

// The pronoun is none until the spelling or the writer tells us.
pub data Traits {
  kind: Kind,
  pronoun: Pronoun?,
  is_plural: Bool = false,
  is_learned: Bool = false,  // it was the writer who told us
}

fn Traits.learn(edit self, pronoun: Pronoun?) {
  if @pronoun is not none { return }
  @pronoun = pronoun
  @is_learned = true
}

fn Traits.forget(edit self) {
  if @is_learned { @pronoun = none }
  @is_learned = false
}

// Someone or something that the story mentions. One who is only ever "I" or "she" has no name and
// no description.
pub data Character {
  traits: Traits,
  twin: Traits? = none,  // what sideways makes of it, if its noun turns into or from a he or a she
  name: Text? = none,
  spelling: List<Text> = [],     // the words of the name, as they were first typed
  description: List<Word> = [],  // "big dog", ending with the noun
  form: Form = :pronoun,         // as first mentioned
  owner: Who? = none,
  later_owner: Who? = none,  // given after its first mention, or shared as in "my mum and dad"
  made_of: Who? = none,      // the tea of "a cup of tea"
  passes_to: Who? = none,    // of an empty "it": whom any other "it" would have meant there
  members: List<Who> = [],   // of a group, and none of them is a group
}

pub fn Character.is_nameless(self) -> Bool {
  @name is none and @description.is_empty() and @members.is_empty()
}

pub fn Character.any_owner(self) -> Who? { @owner else @later_owner }

// An animal is "it" until the writer says otherwise.
pub fn Character.pronoun(self) -> Pronoun? {
  if @traits.pronoun is none and @traits.kind is :animal { :it } else { @traits.pronoun }
}

// The writer has used this pronoun. It holds sideways too, unless the noun there has its own.
pub fn Character.settle_pronoun(edit self, pronoun: Pronoun) {
  @traits.learn(pronoun)
  if edit @twin is some(twin) { twin.learn(@traits.pronoun) }
}

pub fn Character.forget_pronoun(edit self) {
  @traits.forget()
  if edit @twin is some(twin) { twin.forget() }
}

pub fn Character.is_one_creature(self) -> Bool {
  @traits.kind is :person | :animal
    and not @traits.is_plural
    and @traits.pronoun is not some(:i | :you)
}

// A place in the story's cast.
pub type Who = Size

// How the writer pointed at a character. "Three dogs" is counted, and "Mia" and "cake" are bare.
pub type Form = pronoun | reflexive | a | another | some_of | counted | the | bare

pub fn Form.is_indefinite(self) -> Bool { self is :a | :another | :some_of | :counted }

// How a noun is joined to the next in its phrase: "Mia's dog", "Mia and Tom" or "a cup of tea".
pub type Joint = last | owns | together | preposition(Text)

// The bytes of its line where a pronoun was typed, and those whom the reader ruled out for it.
pub data Spot { start: Size, end: Size, ruled_out: List<Who> = [] }

// One mention of a character. A pronoun has no words, so only `is_shouted` tells of its capitals.
pub data Noun {
  who: Who,
  form: Form,
  words: List<Word> = [],
  spelling: List<Text> = [],  // of any name among those words, as it was typed
  joint: Joint = :last,
  is_shouted: Bool = false,
  spot: Spot? = none,
  is_recalled: Bool = false,  // an erase has put it in the place of the pronoun at that spot
}

// A doer that's left out, as in "Mia ran and hid", isn't one.
pub fn Noun.is_typed_pronoun(self) -> Bool { @words.is_empty() and @spot is not none }

// "Mia's dog and Tom" is a phrase of three nouns, and its `who` is the group of the dog and Tom.
pub data Phrase { who: Who, nouns: List<Noun> }

pub fn Phrase.pronoun_for(who: Who, form: Form, is_shouted: Bool) -> Phrase {
  Phrase { who, nouns: [Noun { who, form, is_shouted }] }
}

pub fn Phrase.is_pronoun(self) -> Bool { @nouns is [only] and only.words.is_empty() }

pub fn is_shouted_pronoun(nouns: [Noun]) -> Bool { nouns is [only] and only.is_shouted }

// Everyone in the phrase, apart from those who are only there as owners.
pub fn Phrase.players(self) -> List<Who> {
  [@who] + @nouns.filter(noun => noun.joint is not :owns).map(noun => noun.who)
}

// Mia, in "Mia's dog". A group has none.
pub fn Phrase.owner(self) -> Who? {
  head = try @nouns.find_where(noun => noun.joint is not :owns)
  if @nouns[head].who == @who { @nouns.get(head - 1)?.who } else { none }
}

// A verb that has to agree with its doer, as "chases" and "chase" do.
pub data Verb { singular: Word, plural: Word }

// The side on which a punctuation mark touches its neighbor.
pub type Attachment = left | right | neither

// A Bool says whether the pronoun was shouted.
pub type Piece =
  | word(Word)
  | mark(Text, Attachment)
  | verb(Verb)
  | particle(Word)              // the "up" of "picked up", which a pronoun goes in front of
  | doer                        // the place of the clause's doer
  | receiver                    // the place of its receiver
  | doer_again(Form, Bool)      // "her" in "Mia took the dog with her"
  | receiver_again(Form, Bool)  // "it" in "Mia wanted to catch the ball and keep it"
  | tag(Text, Text, Bool)       // the helper of "isn't she?", singular and plural, and the doer
  | bystander(Phrase, Case)     // anyone or anything else

// One event.
pub data Clause { pieces: List<Piece>, doer: Phrase? = none, receiver: Phrase? = none }

// The receiver, and then the bystanders.
pub fn Clause.objects(self) -> List<Phrase> {
  var found = List<Phrase>()
  if @receiver is some(receiver) { found.push(receiver) }
  for piece in @pieces {
    if piece is :bystander(phrase, _) { found.push(phrase) }
  }

  found
}

// The doer or the receiver, if this piece is a pronoun that follows one of them.
pub fn Clause.repeated_by(self, piece: Piece) -> Who? {
  match piece {
    :doer_again(_, _) | :tag(_, _, _) => @doer?.who
    :receiver_again(_, _) => @receiver?.who
    else => none
  }
}

// What joins two clauses. When they change places, it stays between them.
pub data Link {
  pause: Text? = none,       // a comma, a semicolon or a dash
  text: Text = "",           // "and then", "because"
  omits_doer: Bool = false,  // as in "Mia ran and hid"
  is_fixed: Bool = false,    // the clauses aren't events in turn, as in "Mia said that Tom hid"
}

// "Then" or "Once upon a time".
pub data Opener { word: Word, has_comma: Bool }

// Where a sentence was typed: the move that wrote its line, counting from the start of the game,
// and its bytes in that line. A swing or a lesson may change a sentence's number, but not this.
pub data Origin { move: Size = 0, start: Size = 0, end: Size = 0 } where start <= end

// Whether the two share a byte.
pub fn Origin.meets(self, other: Origin) -> Bool {
  @move == other.move and @start < other.end and other.start < @end
}

// The move at this place in the game erased these words.
pub data Erasure { move: Size, gap: Origin }

pub data Sentence {
  typed: Text,
  origin: Origin = Origin {},
  opener: Opener? = none,
  setting: Clause = Clause { pieces: [] },  // "One day" or "When", which stays in front
  clauses: List<Clause>,
  links: List<Link> = [],     // one after each clause but the last
  ending: Text = "",          // "." or "?!"
  turns: Turns = Turns {},    // since it was typed
  is_reworded: Bool = false,  // it has a recalled noun
}

pub fn Sentence.is_reversible(self) -> Bool { not @links.any(link => link.is_fixed) }

pub fn Sentence.phrases(self) -> List<Phrase> {
  var found = @setting.objects()
  for clause in @clauses {
    if clause.doer is some(doer) { found.push(doer) }
    found += clause.objects()
  }

  found
}

// Whether nobody has moved, so that the writer's own pronouns still work.
pub fn Sentence.is_in_place(self) -> Bool { not @turns.roles and not @turns.time }

pub data Story {
  sentences: List<Sentence> = [],
  cast: List<Character> = [],
  world: Turns = Turns {},  // compared with the original afternoon
}
