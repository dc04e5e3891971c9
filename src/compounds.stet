part of usage

// Tells the second word of a thing's name, as in "the bus ride was long", from a doer's verb, as in
// "the girls on the bus ride home".

// Whether this word, which is spelled like a verb in this form, goes on with a noun.
fn Marker.is_second_word(self, at: Int, form: Form) -> Bool {
  if not @follows_first_word(at) or not verbs.can_be_noun(@key(at)) { return false }
  if form is :third_person { return @is_plural_second_word(at) }
  if form is not :base { return @has_verb_later(at, agrees: true) }  // "the hair cut was bad"
  if @may_be_seen_doing(at) {
    is_noticed = verbs.base_of(@verb) == "notice" and @is_common_name(at) and not @has_object(at)
    return is_noticed
      or (@is_joined and @has_verb_later(at, agrees: true))
      or (not @is_in_aside and @is_helping(at + 1))
  }

  // As in "had a water fight" and "gave the dog show a prize", but not "had the dog chase Tom".
  is_recalled = verbs.base_of(@verb) is some("remember" | "forget") and not @may_be_many
  if is_recalled or not @may_be_doer() {
    return not @has_object(at) or not @follows_creature(at) or verbs.is_giving(@verb)
  }

  agrees = @is_asking_for_verb() or @may_be_many or @follows_flock(at)
  @has_verb_later(at, agrees) or if agrees { @is_listed_event(at) } else { @needs_no_verb(at) }
}

fn Marker.follows_first_word(self, at: Int) -> Bool {
  first = @key(at - 1)
  if @after is not :noun or first != @last { return false }
  if phrases.is_label(@sentence, at - 1) { return true }
  @is_open(at - 1)
    and (not nouns.is_plural(first) or nouns.is_leading_plural(first))
    and nouns.traits_of_noun(first).kind is not :anyone
}

// As in "the school fair", but not "made the game fair", "is the game fair?" or "hair light brown".
fn Marker.is_quality_as_second_word(self, at: Int) -> Bool {
  if not nouns.is_second_quality(@key(at)) or not @follows_first_word(at) { return false }
  if @has_verb_later(at, agrees: true) { return true }
  next = @key(at + 1)
  if @has_object(at) and not verbs.is_giving(@verb) and not links.starts_clause(@sentence, at + 1) {
    return false
  }

  may_describe = @is_asking
    or verbs.takes_doing(@verb)
    or kinds.can_describe_object(@verb)
    or @follows_creature(at)
  if not may_describe or @key(at - 2) is "a" | "an" { return not words.colors.has(next) }
  (@is_asking and class(next) is :quality) or class(@key(at - 3)) is :preposition
}

// As in "the Christmas party was fun", but not "the Zork glomps Mia".
fn Marker.is_labeled_noun(self, at: Int) -> Bool {
  phrases.is_label(@sentence, at - 1)
    and (@has_verb_later(at, agrees: false)
      or (not nouns.is_plural(@key(at)) and @needs_no_verb(at)))
}

// "The bus rides" is a doer and its verb, unless something shows otherwise.
fn Marker.is_plural_second_word(self, at: Int) -> Bool {
  if not @may_be_doer() { return nouns.is_event(@key(at)) and verbs.is_giving(@verb) }

  // As in "loves cake and dog walks", where the dog has no article.
  is_bare = @key(at - 2) is "and" | "or" | "," and nouns.traits_of_noun(@last).kind is not :person
  @has_verb_later(at, agrees: true)
    or (is_bare and @is_joined and @verb != "" and nouns.is_event(@key(at)) and not @has_object(at))
    or (@is_listed_event(at) and not @follows_creature(at))
}

fn Marker.is_asking_for_verb(self) -> Bool { @is_asking and verbs.helped_forms(@verb) is [:base] }

// Whether the latest noun stands where a doer could.
fn Marker.may_be_doer(self) -> Bool { @is_verb_awaited() or @is_joined or @is_asking_for_verb() }

// The class may be many in "the class play outside", but not in "a class play" or "after the class
// play".
fn Marker.follows_flock(self, at: Int) -> Bool {
  is_object = @is_in_opening(at) or (@verb != "" and @is_in_aside and @is_last(at))
  nouns.may_be_one_or_many(@key(at - 1))
    and @key(at - 2) is not "a" | "an"
    and not (is_object and nouns.is_event(@key(at)))
}

// As in "at the dog show", where that opens the sentence.
fn Marker.is_in_opening(self, at: Int) -> Bool {
  @verb == ""
    and class(@key(0)) is :preposition
    and phrases.phrase_at(@sentence, 1, :object) is some(found)
    and found.end >= at
}

fn Marker.follows_creature(self, at: Int) -> Bool {
  nouns.traits_of_noun(@key(at - 1)).kind is :person | :animal
}

// A bus doesn't ride, and a dog doesn't just show. It may well walk.
fn Marker.is_common_name(self, at: Int) -> Bool {
  nouns.is_event(@key(at))
    and (@key(at) == "show" or (nouns.is_known(@key(at - 1)) and not @follows_creature(at)))
}

// As in "saw the dog run" and "made the cat hop and the dog run", but not "felt sick on the ride".
fn Marker.may_be_seen_doing(self, at: Int) -> Bool {
  if verbs.takes_doing(@verb) {
    is_reported = @key(@verb_at + 1) == "that" and class(@key(@verb_at + 2)) is :determiner
    return not is_reported and phrases.phrase_at(@sentence, @verb_at + 1, :object) is not none
  }

  @is_joined and @form is some(:base) and @sentence[..at].any(token => verbs.takes_doing(token.key))
}

// In "loved the cake and the class trip", a second verb would be in the past too.
fn Marker.is_listed_event(self, at: Int) -> Bool {
  nouns.is_event(@key(at))
    and @is_joined
    and not @is_verb_awaited()
    and not @is_asking
    and not @has_object(at)
    and (@form is some(:past) or (@key(at) == "show" and @is_last(at)) or @follows_list(at))
}

// As in "loves cake, jelly and the bus ride".
fn Marker.follows_list(self, at: Int) -> Bool {
  joiner = @sentence[@verb_at + 1..at].find_where(token => token.key is "," | "and" | "but")
  joiner is some(place) and place > 0 and @key(@verb_at + 1 + place) == ","
}

// As a verb, this word wouldn't agree with the noun before it. That may be the writer's slip, as in
// "the dog chase Mia", which is mended.
fn Marker.needs_no_verb(self, at: Int) -> Bool {
  key = @key(at)
  is_event = nouns.is_event(key)
  is_in_opening = @is_in_opening(at)

  // As in "after the dog show Mia hid" and "the ride we had".
  next = if @key(at + 1) == "," and (is_event or is_in_opening) { at + 2 } else { at + 1 }
  if not verbs.is_reporting(key) and links.starts_clause(@sentence, next) { return true }
  if @has_object(at) { return false }
  if @verb == "" {
    is_exclaimed = @key(0) == "what" and @key(1) is "a" | "an"
    return is_exclaimed or @is_common_name(at) or (is_event and is_in_opening)
  }

  // A noun that we don't know may be many, as in "I sing and the crowd cheer".
  is_one = nouns.is_known(@last) or if @is_joined { @form is some(:past) } else { @is_in_aside }
  is_event or (is_one and (not @follows_creature(at) or @is_last(at)))
}

fn Marker.is_last(self, at: Int) -> Bool { @key(at + 1) is "" | "," | "." | "!" | "?" }

// Whether the doer's verb is still to come, as in "the bus ride to school was long". It takes more
// to show that if this word agrees with the doer, and so could be the verb itself.
fn Marker.has_verb_later(self, at: Int, agrees: Bool) -> Bool {
  word = @key(at)
  if @key(at + 1) is "that" | "which" {
    return (not agrees or (nouns.is_event(word) and not @follows_creature(at)))
      and not verbs.is_reporting(word)
      and (links.starts_clause(@sentence, at + 2) or verbs.is_helper(@key(at + 2)))
  }

  var next = at + 1
  while not @is_own_verb(at, next, agrees) {
    key = @key(next)
    is_third_word = @is_open(next)
      and not nouns.is_plural(word)
      and not nouns.is_plural(key)
      and (verbs.can_be_noun(key) or (verbs.base_of(key) is none and not verbs.is_past(key)))
    next = if is_third_word or class(key) is :adverb {
      next + 1
    } else {
      @end_of_tail(at, next, agrees) else return false
    }
  }

  true
}

// The end of a "to school" or an "and the cake" at `next`, which a doer could go on with.
fn Marker.end_of_tail(self, at: Int, next: Int, agrees: Bool) -> Int? {
  (word, key) = (@key(at), @key(next))
  is_joined = key == "and" and nouns.is_event(word)
  if not (is_joined or class(key) is :preposition) or verbs.takes_quality(word) { return none }
  found = try phrases.phrase_at(@sentence, next + 1, :subject)

  // The next verb is Tom's in "walk after Tom has eaten".
  may_be_clause = links.is_conjunction(key) or key is "like" | "than"
  if may_be_clause and (agrees or found.traits.kind is :person) { none } else { found.end }
}

// The "can" of "kick the tin can" helps nothing.
fn Marker.is_helping(self, at: Int) -> Bool { verbs.is_helper(@key(at)) and not @is_last(at) }

// Whether the word at `next` is the verb of a doer that has the word at `at` in it.
fn Marker.is_own_verb(self, at: Int, next: Int, agrees: Bool) -> Bool {
  (word, key) = (@key(at), @key(next))
  if phrases.is_name(@sentence, next) or key is "" | "like" { return false }
  if @is_asking_for_verb() { return @is_plain_verb(at, next) }
  if verbs.is_helper(key) { return @is_helping(next) }
  is_likely = not agrees and nouns.is_event(word)
  if verbs.is_past(key) {
    if key is "called" | "named" and next > at + 1 { return false }
    if @has_object(next) { return true }

    // It only describes in "look tired", "love baked beans" and "walk home covered in mud".
    if verbs.takes_quality(word) { return false }
    if @is_before_noun(next) { return is_likely }
    return not is_also_quality(key)
      and (next == at + 1
        or is_likely
        or (not agrees and @is_last(next))
        or not verbs.is_form(key, :participle))
  }

  if (nouns.is_plural(word) or @may_be_many) and @is_plain_verb(at, next) { return true }
  if nouns.is_plural(word) or not nouns.is_plural(key) or not @is_open(next) { return false }
  @has_object(next)
    or (verbs.is_form(key, :third_person)
      and (not nouns.is_known(key) or key == "ends")
      and (not agrees or not verbs.can_be_noun(key) or (nouns.is_event(word) and next == at + 1)))
}

// The same for a verb with no ending. There's none in "the boy plays follow the leader".
fn Marker.is_plain_verb(self, at: Int, next: Int) -> Bool {
  (word, key) = (@key(at), @key(next))
  is_game = verbs.base_of(word) == "play"
    and (phrases.game_at(@sentence, next) is not none or not @has_object(next))
    and not @is_common_name(at)
  verbs.is_form(key, :base)
    and @is_open(next)
    and not is_game
    and not verbs.is_reporting(word)
    and (@has_object(next)
      or not verbs.can_be_noun(key)
      or (nouns.is_event(word) and key is "start" | "stop" | "end" | "finish")
      or (next == at + 1 and @is_common_name(at) and not nouns.is_known(key)))
}
