// How each word of a sentence is used, going by its neighbors. Spelling can't tell, since "fun" is
// a quality in "it was fun" and a noun in "we had fun". A word only ever turns into its own kind.
part compounds

import ./contractions
import ./kinds
import ./links
import ./nouns
import ./opposites
import ./phrases
import ./questions
import ./story { Twin }
import ./tokens { Token, key_at }
import ./verbs { Form }
import ./vocabulary { is_taught }
import ./words { class, set }

// A noun may be a pronoun. Adverbs, prepositions and the other small words are `other`.
pub type Usage = verb(Form) | helper | quality | noun | name | other | unsettled

pub fn twin(token: Token) -> Twin? {
  found = try token.effect.twin(usual_twin(token))
  (word, some(ending)) = token.key.cut('\'') else return found

  // "The cats' tails" become "the mice's tails".
  is_owner = ending is "" | "s"
  has_s = is_owner and not (nouns.is_plural(word) and found.text.ends_with("s"))
  Twin { ..found, text: "{found.text}'{if has_s { "s" } else if is_owner { "" } else { ending }}" }
}

fn usual_twin(token: Token) -> Twin? {
  match token.usage {
    :verb(form) => verbs.twin(try verbs.base_of(token.key), form)
    :quality => opposites.of_quality(token.key)
    :noun => opposites.of_noun(token.key)
    :other => opposites.of_small_word(token.key)
    :helper | :name | :unsettled => none
  }
}

// Whether this is the "like" of "looks like" or the "scared" of "is scared".
pub fn only_looks_like_verb(token: Token) -> Bool {
  token.usage is not :verb(_) and (is_also_quality(token.key) or token.key == "like")
}

// Gives each word its usage. The sentence's capitals have been settled, and its speech unquoted.
pub fn mark(sentence: [Token]) -> List<Token> {
  var marker = Marker { sentence }, marked = copy sentence
  for at in 0..sentence.size {
    marked[at].usage = marker.usage_at(at)
    marker.pass(at, marked[at].usage)
  }

  marked
}

// What a word comes after, leaving out any adverbs. An article may be an owner, such as "my", and a
// modifier is a quality, a number or a preposition.
type After = start | subject | helper | to | joiner | article | modifier | verb | noun

type Marker {
  sentence: [Token],
  after: After = :start,
  last: Text = "",  // the latest word that isn't an adverb or a joiner
  last_usage: Usage = :other,
  may_be_many: Bool = false,  // the doer so far, as in "Mia and the dog" or "the girls on the bus"
  // The rest are about the clause's latest verb.
  verb: Text = "",
  verb_at: Int = 0,
  form: Form? = none,
  is_asking: Bool = false,  // it's a helper that came before its doer
  is_joined: Bool = false,  // a conjunction has followed it, so another doer may have
  // as in "When Mia fell" or "The boy who fell", with a verb yet to come
  is_in_aside: Bool = false,
}

fn Marker.key(self, at: Int) -> Str { key_at(@sentence, at) }

fn Marker.pass(edit self, at: Int, usage: Usage) {
  key = copy @key(at)
  if key is "and" | "or" | "but" | "then" | "," or (key == "so" and @after is not :helper | :verb) {
    @may_be_many = key is "and" | "or" and @after is :noun and @may_be_doer()
    if @after is not :start { @after = :joiner }
    @is_joined = true
    return
  }

  is_adverb = class(key) is :adverb or (key is "all" | "both" and @after is :subject | :helper)
  if is_adverb and usage is not :noun | :name { return }
  after = @after_word(at, usage)
  is_leading =
    links.is_conjunction(key) and @key(at + 1) != "that" and links.starts_clause(@sentence, at + 1)
  if @verb == "" and (is_leading or (after is :subject and @after is :noun)) { @is_in_aside = true }

  // As in "cried after Tom left" and "was glad Tom left".
  is_feeling = usage is :quality and @after is :helper | :verb and verbs.is_linking(@verb)
  if links.is_conjunction(key) or (is_feeling and phrases.is_name(@sentence, at + 1)) {
    @is_joined = true
  }

  if after is :start | :subject and not (@is_asking and @after is :helper) {
    @verb = ""
    @form = none
    @is_asking = false
    @is_joined = false
  } else if after is :helper | :verb {
    if @verb != "" and usage is :verb(:past | :third_person) { @is_in_aside = false }
    @is_asking =
      after is :helper and (@after is :start or questions.is_asking_helper(@sentence, at))
    @verb = contractions.sure_helper_in(key) else key
    @verb_at = at
    @form = if usage is :verb(form) { form } else { none }
    @is_joined = false
  }

  // "The girls who ride the bus" have yet to be given their verb.
  is_described = @is_in_aside and not links.is_subordinating(@key(0))
  if after is :start | :helper | :verb and not is_described { @may_be_many = false }
  if usage is :noun and nouns.is_plural(key) { @may_be_many = true }

  @after = if after is :subject and @is_asking { :noun } else { after }
  @last = key
  @last_usage = usage
}

fn Marker.after_word(self, at: Int, usage: Usage) -> After {
  key = @key(at)
  if usage is :verb(_) { return :verb }
  if usage is :helper { return :helper }
  if key == "to" { return :to }
  is_relative = key is "who" | "which" | "that" and @after is :noun | :joiner
  if is_relative or nouns.is_subject_pronoun(key) { return :subject }
  is_asking_who = key == "who" and not verbs.is_helper(@key(at + 1))
  if @after is :start and (key is "you" | "it" or is_asking_who) { return :subject }
  if key is "a" | "an" | "the" | "my" | "your" | "his" | "its" | "our" | "their" | "no"
      or nouns.owner_in(key) is not none {
    return :article
  }

  if usage is :noun | :name or key is "this" | "that" | "these" | "those" { return :noun }
  if key == "" or @sentence[at].mark is not none or class(key) is :small_word { return :start }
  :modifier
}

fn Marker.usage_at(self, at: Int) -> Usage {
  key = @key(at)
  if key == "" or @sentence[at].mark is not none { return :other }
  if phrases.is_name(@sentence, at) and not key.contains("'") { return :name }
  if @after is :article and key == "can" { return :noun }
  if contractions.sure_helper_in(key) is not none { return :helper }
  if class(key) is :adverb { return @small_word_usage(at) }

  // "Tom has broken toys" may say what he has, or what he has done.
  is_perfect = @after is :helper and verbs.helped_forms(@verb) is [:participle]
  if is_perfect and is_also_quality(key) and verbs.is_form(key, :participle) {
    has_object = @has_object(at) or (key == "left" and nouns.is_place(@key(at + 1)))
    return if @is_before_noun(at) and not has_object { :unsettled } else { :verb(:participle) }
  }

  if @is_quality_as_second_word(at) { return :noun }
  if @verb_form(at) is some(form) { return :verb(form) }
  if is_also_quality(key) { return @quality_usage(at) }
  if key == "one" and (@last_usage is :quality or not @is_before_noun(at)) { return :noun }
  if class(key) is not :open { return @small_word_usage(at) }

  // "The dog howls like a wolf" is spelled no differently from "the dog owners like a wolf".
  may_be_verb = @after is :noun and nouns.is_plural(key) and not nouns.is_known(key)
  if may_be_verb and @verb == "" and @key(at + 1) == "like" { :unsettled } else { :noun }
}

fn is_also_quality(key: Str) -> Bool { class(key) is :quality or key == "left" }

// The form of the verb at this place, if that's what it is.
fn Marker.verb_form(self, at: Int) -> Form? {
  key = @key(at)
  next = @key(at + 1)
  form = @spelled_form(key) else return if @is_new_verb(at) { :base } else { none }
  is_verb = match @after {
    :subject => true
    :article => false
    :helper => @is_helped(at, form)
    :to => form is :base | :ing
    :start => @is_opening_verb(at, form)
    :joiner => @is_joined_verb(at, form)
    :noun => @is_verb_after_noun(at, form) and not @is_second_word(at, form)

    :modifier if form is :third_person => @last_usage is :quality and @is_first_verb(at)

    // As in "good at running", "the biggest fell" and "both ran".
    :modifier => not is_also_quality(key)
      and (form is :ing
        or (form is :past
          and (@last_usage is not :quality or phrases.ends_qualities(@sentence, at))))

    // As in "helped push", "got scared by" and "started crying", but not "played catch".
    :verb => if form is :base {
      verbs.base_of(@verb) is some("help" | "let" | "go" | "come")
        and (not is_also_quality(key) or @has_object(at))
    } else if is_also_quality(key) {
      next == "by" and form is not :ing
    } else if form is :third_person {
      @is_in_aside and phrases.member_at(@sentence, at + 1, :object) is not none
    } else {
      form is :ing or not @is_before_noun(at)
    }
  }

  if is_verb { form } else { none }
}

// "Shut" is spelled the same in three forms, so those that the place calls for come first.
fn Marker.spelled_form(self, key: Str) -> Form? {
  expected: List<Form> = match @after {
    :helper => verbs.helped_forms(@verb)
    :noun if @is_asking => verbs.helped_forms(@verb)
    :noun | :verb if verbs.takes_doing(@verb) => [:base]
    :joiner => [@form else :past]
    :start | :to => [:base]
    else => []
  }

  known = expected.first_where(form => verbs.is_form(key, form)) else verbs.likeliest_form(key)
  if known is none and verbs.is_past(key) { :past } else { known }
}

// A verb that we don't know, as in "we brave the storm" or "Tom glomps".
fn Marker.is_new_verb(self, at: Int) -> Bool {
  key = @key(at)
  is_verbs_place =
    @after is :subject | :to or (@after is :helper and verbs.helped_forms(@verb) is [:base])
  if class(key) is :quality {
    return is_verbs_place and @has_object(at) and not @is_before_noun(at)
  }

  follows_doer = @verb == ""
    and (@after is :subject and @last != "that" or @after is :noun and @last_usage is :name)
  if not @is_open(at) or @is_labeled_noun(at) { return false }
  (follows_doer and (not nouns.is_known(key) or @has_object(at)))
    or (is_taught(:noun, key) and @is_noun_as_verb(at, follows_doer))
}

// A taught noun mustn't turn in "Tom will fish" or "the boys water the flowers".
fn Marker.is_noun_as_verb(self, at: Int, follows_doer: Bool) -> Bool {
  is_after_modal = @form is none and @verb != "" and verbs.helped_forms(@verb) is [:base]
  match @after {
    :helper => is_after_modal
      and not @is_asking
      and (@verb is not "do" | "does" | "did" or @key(at - 1) == "not" or @has_object(at))
    :to => @has_object(at) or verbs.takes_infinitive(@verb)
    :start => @has_object(at)
    :joiner => @has_object(at) and not @is_second_taker(at)
    :subject | :noun => {
      is_whole = follows_doer
        or @last_usage is :name
        or nouns.pronoun_of(@last) is not none
        or nouns.is_plural(@last)
      (@verb == "" or (@is_asking and is_after_modal))
        and (@has_object(at) or (is_whole and @last != "her" and not @is_before_verb(at)))
    }
    :article | :modifier | :verb => false
  }
}

// As in "gave my mum and dad a hug", but not "feed the cat and water the flowers".
fn Marker.is_second_taker(self, at: Int) -> Bool {
  verbs.is_giving(@verb)
    and @last_usage is :noun | :name
    and (@form is some(:past) or nouns.traits_of_noun(@key(at)).kind is :person | :animal)
}

fn Marker.is_helped(self, at: Int, form: Form) -> Bool {
  key = @key(at)
  if not verbs.is_be(@verb) {
    is_perfect = verbs.helped_forms(@verb) is [:participle]
    return if is_perfect { form is :participle | :past } else { form is :base | :past }
  }

  if form is :base | :third_person { return false }
  not is_also_quality(key) or @has_object(at) or (form is not :ing and @key(at + 1) == "by")
}

// "Catch it" and "said Mia" open with a verb, and "Catch is fun" and "Rain fell" don't.
fn Marker.is_opening_verb(self, at: Int, form: Form) -> Bool {
  key = @key(at)
  next = @key(at + 1)
  if key == "like" or form is :third_person { return key != "like" and @has_object(at) }
  if is_also_quality(key) {
    return @has_object(at) or (form is :base and next is "up" | "down")
  }

  if form is not :base { return true }
  not verbs.is_helper(next)
    and not (nouns.is_known(key) and (@is_open(at + 1) or next is "and" | "," | "of" | "on" | "in"))
}

// "Ran and fell" has two verbs, and "wet and scared" and "played tag and catch" have one.
fn Marker.is_joined_verb(self, at: Int, form: Form) -> Bool {
  key = @key(at)
  if key == "like" {
    return @form is some(:base)
      and @key(at - 1) != ","
      and phrases.member_at(@sentence, at + 1, :object) is not none
  }

  if @has_object(at) { return true }
  if key == "left" { return @last != "right" }
  if is_also_quality(key) {
    return @verb != ""
      and @last_usage is not :quality
      and not verbs.is_linking(@verb)
      and not (form is :base and @is_before_noun(at))
  }

  if form is not :base | :third_person { return true }
  if @verb == "" { return not nouns.is_known(key) and not @is_before_verb(at) }

  if @last_usage is not :noun { return true }
  if form is :base and @verb is "has" | "had" | "is" | "was" { return false }
  is_game = verbs.base_of(@verb) is some("play") and @key(at + 1) is "" | "," | "." | "!"
  not is_game and (@form is none or @form == form)
}

fn Marker.is_verb_awaited(self) -> Bool { @verb == "" or @is_in_aside or verbs.is_reporting(@verb) }

fn Marker.is_verb_after_noun(self, at: Int, form: Form) -> Bool {
  key = @key(at)
  if @is_asking and verbs.helped_forms(@verb).has(form) { return @is_helped(at, form) }
  is_awaited = @is_verb_awaited()
  is_after_doer = is_awaited or @is_joined
  is_someone = @last_usage is :name or (nouns.pronoun_of(@last) is not none and @last != "her")
  if key == "like" {
    // In "saw dogs like Rex" and "made cakes like mine", it's a preposition.
    if verbs.takes_doing(@verb) { return is_someone and @last != "it" }
    is_single = nouns.is_known(@last)
      and not nouns.is_plural(@last)
      and @last is not "sheep" | "fish" | "deer"
    agrees = if is_awaited { @is_joined or not is_single } else { nouns.is_plural(@last) }
    return is_after_doer and agrees and not @is_before_doer(at)
  }

  // A noun may go on, as in "the rope swing" and "the bike rides scared Mia".
  is_whole = is_someone or nouns.is_plural(@last)
  is_creature = nouns.traits_of_noun(@last).kind is not :thing
  if @has_object(at) { return is_whole or is_creature or not @is_before_verb(at) }
  if is_also_quality(key) {
    return is_after_doer
      and not verbs.takes_doing(@verb)
      and (form is :past or nouns.is_plural(@last))
  }

  is_owned = @last == "her" and @is_open(at + 1) and not verbs.takes_doing(@verb)
  if form is not :base | :third_person { return not is_owned }
  if form is :third_person {
    return is_after_doer and (is_whole or not @is_before_verb(at))
  }

  (is_after_doer or verbs.takes_doing(@verb))
    and (is_whole or not nouns.is_known(key) or (is_creature and @verb != ""))
}

// There's a verb after the quality in "the light scares Mia", and none in "the big smiles faded".
fn Marker.is_first_verb(self, at: Int) -> Bool {
  key = @key(at)
  @verb == ""
    and verbs.is_form(key, :third_person)
    and not nouns.is_known(key)
    and @key(at + 1) is not "" | "," | "and" | "of"
    and not @is_before_verb(at)
}

// Whether this word, which could be a plural or a verb, has its own verb after it.
fn Marker.is_before_verb(self, at: Int) -> Bool {
  key = @key(at)
  next = @key(at + 1)
  if verbs.is_helper(next) { return true }
  if verbs.takes_quality(key) or next == "like" { return false }
  if is_also_quality(next) and not @has_object(at + 1) { return false }
  if nouns.is_known(key) { return verbs.can_follow_doer(next, true) }
  verbs.is_past(next) and (@has_object(at + 1) or not @is_before_noun(at + 1))
}

// Qualities that can stand by themselves as something else.
const also_nouns = set("fun magic light dark cold good evil sorry")

// The usage of a word that could be a quality, and isn't a verb.
fn Marker.quality_usage(self, at: Int) -> Usage {
  key = @key(at)
  next = @key(at + 1)
  if @after is :article {
    is_event = @is_first_verb(at + 1) or phrases.ends_qualities(@sentence, at + 1)
    goes_on = @is_open(at + 1) or class(next) is :quality | :number or next is "and" | ","
    return if (goes_on and not is_event) or @is_before_noun(at) { :quality } else { :noun }
  }

  // As in "Tom said sorry", "pretty big", "kind of sad" and "right behind".
  is_quoted = verbs.base_of(@last) is some("say") and not @is_open(at + 1)
  is_degree = match key {
    "pretty" => class(next) is :quality | :adverb and not @is_before_noun(at)
    "kind" => next == "of"
    "right" => class(next) is :adverb | :preposition and next != "about"
    else => false
  }

  if is_quoted or is_degree { return :unsettled }
  if not also_nouns.has(key) and key != "right" { return :quality }
  before = @key(at - 1)
  if @is_before_noun(at) or words.intensifiers.has(before) or before == "how" { return :quality }
  if key == "right" and verbs.base_of(@verb) is not some("get" | "guess") {
    is_direction = not verbs.is_linking(@verb) or verbs.base_of(@verb) is some("look")
    if is_direction { return :unsettled }
  }

  is_quality = match @after {
    :helper | :verb => (verbs.takes_quality(@verb) or key == "right") and before != "much"
    :noun | :subject => verbs.takes_quality(@verb) or verbs.base_of(@verb) is some("make" | "find")
    :joiner => @last_usage is :quality
    :start => key != "sorry" and @last != "what" and not verbs.is_helper(next)
    :modifier => @last_usage is :unsettled
    :article | :to => false
  }

  if is_quality { :quality } else { :noun }
}

// The usage of an adverb, a preposition or a determiner, which a few of them don't always have.
fn Marker.small_word_usage(self, at: Int) -> Usage {
  key = @key(at)
  next = @key(at + 1)
  is_last = not @is_open(at + 1) and class(next) is not :quality | :adverb | :number
  is_doer = verbs.is_past(next) and not is_taught(:adjective, next)
  if @after is :article and class(key) is :adverb and (is_last or is_doer) { return :noun }

  is_state =
    @after is :helper | :verb and (verbs.is_be(@verb) or verbs.base_of(@verb) is some("feel"))
  is_something_else = match key {
    "no" => not is_last
    "well" => @verb == "" or verbs.is_linking(@verb) or @last == "as"
    "over" | "down" => is_state and phrases.member_at(@sentence, at + 1, :object) is none
    else => false
  }

  if is_something_else { :unsettled } else { :other }
}

fn Marker.is_open(self, at: Int) -> Bool { phrases.is_open(@sentence, at) }

// Whether what follows is a noun that this word could describe.
fn Marker.is_before_noun(self, at: Int) -> Bool {
  next = @key(at + 1)
  if next is "last" | "next" or class(next) is :number or next.ends_with("ing") { return false }
  phrases.member_at(@sentence, at + 1, :object) is some(found)
    and found.mentions[0].form is :bare
    and class(next) is not :determiner
}

// Whether what follows can only be an object, as "the gate" and "Mia" can, and "toys" needn't be.
fn Marker.has_object(self, at: Int) -> Bool {
  next = @key(at + 1)
  if @is_open(at + 1) {
    return next == "lots" or nouns.traits_of_noun(next).kind is :anyone
  }

  if nouns.is_subject_pronoun(next) or next == "that" { return false }
  found = phrases.member_at(@sentence, at + 1, :object) else return false
  first = found.mentions[0]
  found.traits.kind is not :time
    and not verbs.is_helper(@key(found.end))
    and (first.form is not :bare or first.name is not none or class(next) is :determiner)
}

// Whether what follows has a verb after it, as in "dogs like Rex are big".
fn Marker.is_before_doer(self, at: Int) -> Bool {
  found = phrases.phrase_at(@sentence, at + 1, :object) else return false
  next = @key(found.end)
  verbs.is_helper(next) or (verbs.is_past(next) and not is_also_quality(next))
}
