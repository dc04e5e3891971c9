// Words such as "she's" and "Tom'll", which have a doer and a verb in them.
import ./links
import ./nouns
import ./phrases
import ./tokens { Token, has_letter, is_shouted, key_at, key_of, text_of }
import ./verbs
import ./words

// Writes "she's" out as "she is", since a swing may take "she" somewhere else.
pub fn expand(sentence: [Token]) -> List<Token> {
  var expanded = List<Token>()
  for at, token in sentence {
    (doer, verb) = split_contraction(sentence, at) else {
      expanded.push(token)
      continue
    }

    key = perfect_helper(verb, sentence[phrases.skip_adverbs(sentence, at + 1)..]) else verb
    is_loud = is_shouted(token.text) or is_shouted(token.text.last_bytes(2))  // as in "we'LL"
    helper = Token { text: words.shouted_if(is_loud, key), key }
    expanded += [Token { ..token, text: doer, key: key_of(doer) }, helper]
  }

  expanded
}

// The doer and the verb, if that's what the word at this place is.
fn split_contraction(sentence: [Token], at: Int) -> (Text, Text)? {
  (doer, ending) = key_at(sentence, at).cut_last('\'')
  verb = try contracted_verb(try ending)
  if doer is not "i" | "you" | "he" | "she" | "it" | "we" | "they" {
    is_noun = has_letter(doer) and words.class(doer) is :open | :quality and doer != "let"
    if not is_noun or verb == "am" or (verb == "is" and may_own(sentence, at)) { return none }
  }

  letters = sentence[at].text.char_list()
  (text_of(letters[..try letters.find_last_where(c => c is '\'' | '’' | '‘')]), copy verb)
}

// Mia may own something in "Mia's skipping rope", but not in "Mia's chasing Tom" or "Mia's happy".
fn may_own(sentence: [Token], at: Int) -> Bool {
  link = sentence[..at].find_last_where(
    token => token.mark is not none or links.is_conjunction(token.key)
  )
  is_doer = not sentence[(link else -1) + 1..at].any(token => {
    words.class(token.key) is :preposition or verbs.can_follow_doer(token.key, false)
  })

  start = phrases.skip_adverbs(sentence, at + 1)
  next = key_at(sentence, start)
  after = key_at(sentence, start + 1)

  // A noun or a quality may follow in "Mia's fallen tower" and "Mia's skipping rope".
  may_describe = phrases.is_open(sentence, start + 1) or words.class(after) is :quality
  is_doing = only_after_has.has(next)
    or ((verbs.is_form(next, :ing) or verbs.is_form(next, :participle))
      and has_object(sentence[start..]))
  is_verb = next is "a" | "an" | "the" | "been" | "got"
    or (is_doing and not may_describe)
    or (words.class(next) is :quality and after is "" | "." | "!" | "?")
  not (is_doer and is_verb)
}

// Nobody "is been" or "is fallen".
const only_after_has = words.set("been got fallen come arrived")

// "She's shut the gate" has "has" in it, and "she's scared" and "she's called Mia" have "is".
fn perfect_helper(verb: Str, rest: [Token]) -> Str? {
  next = key_at(rest, 0)
  if not verbs.is_form(next, :participle) or next == "called" { return none }
  if verb == "would" and not verbs.is_form(next, :base) { return "had" }
  if verb == "is" and (only_after_has.has(next) or has_object(rest)) { "has" } else { none }
}

// The verb is the first of these words.
fn has_object(rest: [Token]) -> Bool {
  phrases.phrase_at(rest, 1, :object) is some(object)
    and object.traits.kind is not :time
    and not verbs.is_helper(key_at(rest, object.end))
}

// The helper that this word is, or that a contraction in speech ends with. It's for marking usages,
// so it counts any word that leads on to a verb as a helper does, and not a "Mia's" that may own.
pub fn sure_helper_in(key: Str) -> Str? {
  if verbs.is_helper(key) or verbs.is_be(key) or key == "having" { return key }
  if key == "let's" { return "will" }
  (first, ending) = key.cut('\'')
  is_pronoun = nouns.pronoun_of(first) is not none or first is "that" | "there" | "what" | "who"
  if is_pronoun { contracted_verb(try ending) } else { none }
}

// The same for a word beside "it". Nobody owns an "it", so the "Mia's" of "Mia's it" counts. "Be"
// and "being" don't, since they can't ask about an "it" as "was" does in "was it".
pub fn possible_helper_in(key: Str) -> Str? {
  if verbs.is_helper(key) { key } else { contracted_verb(try key.cut('\'').1) }
}

table contracted_verb(ending: Str) -> Str? {
  "m"  => "am"
  "s"  => "is"
  "re" => "are"
  "ve" => "have"
  "ll" => "will"
  "d"  => "would"
  else => none
}
