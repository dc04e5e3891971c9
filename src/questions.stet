// Clauses whose helper comes before the doer, as in "Did Mia run?" They're known by their words,
// since a young writer often leaves out the question mark.
import ./links
import ./nouns
import ./phrases { Found }
import ./story { Pronoun }
import ./tokens { Token, key_at }
import ./verbs
import ./words { class }

pub data Question { helper_at: Int, doer: Found }

// The most words that ask in front of a helper, as in "how many big red balls did".
const longest_asking = 5

// The question that starts here, with its helper or with a word such as "why".
pub fn question_at(sentence: [Token], start: Int) -> Question? {
  helper_at = try helper_from(sentence, start)
  doer = try phrases.phrase_at(sentence, helper_at + 1, :subject)
  is_object = doer.end == helper_at + 2 and nouns.is_object_pronoun(key_at(sentence, helper_at + 1))
  question = Question { helper_at, doer }
  if not is_object and is_asking(sentence, start, question) { question } else { none }
}

// Whether the helper at this place comes before its doer.
pub fn is_asking_helper(sentence: [Token], at: Int) -> Bool {
  for start in max(at - longest_asking, 0)..=at {
    if question_at(sentence, start)?.helper_at == at { return true }
  }

  false
}

// The ", didn't she" or ", is she not" that ends a sentence.
pub data Tag { comma_at: Int, pronoun: Pronoun }

pub fn tag_of(sentence: [Token]) -> Tag? {
  comma_at = sentence.size - if key_at(sentence, sentence.size - 1) == "not" { 4 } else { 3 }
  if key_at(sentence, comma_at) != "," or not verbs.is_helper(key_at(sentence, comma_at + 1)) {
    return none
  }

  key = key_at(sentence, comma_at + 2)
  pronoun = try nouns.pronoun_of(key)
  if key.equals_no_case_ascii(pronoun.subject) { Tag { comma_at, pronoun } } else { none }
}

fn helper_from(sentence: [Token], start: Int) -> Int? {
  reach = match key_at(sentence, start) {
    "which" | "what" | "whose" | "how" => longest_asking
    "who" | "whom" | "why" | "where" | "when" | "never" | "neither" | "nor" => 1
    else => 0
  }

  for at in start..=start + reach {
    key = key_at(sentence, at)
    if verbs.is_helper(key) { return at }
    if key is "" | "," or verbs.is_past(key) or nouns.pronoun_of(key) is not none { break }
  }

  none
}

fn is_asking(sentence: [Token], start: Int, question: Question) -> Bool {
  helper = key_at(sentence, question.helper_at)
  first = key_at(sentence, start)
  before = key_at(sentence, start - 1)
  follows_link = before == "," or links.is_conjunction(before)
  is_helping = helps_a_verb(sentence, question)
  if question.helper_at == start + 1 {
    if first is "why" | "where" | "when" | "how" | "neither" | "nor" { return true }
    if first == "what" and verbs.is_be(helper) { return true }
  }

  // "Who has the ball" and "the girl who had the dog washed" have their doers in front.
  if question.helper_at > start {
    return is_helping
      and not verbs.is_be(helper)
      and (start == 0 or follows_link or class(before) is :preposition)
  }

  // "Do your homework" and "Have a cake" are orders.
  doer_key = key_at(sentence, start + 1)
  is_subject = nouns.is_subject_pronoun(doer_key)
  if start == 0 {
    return helper is not "do" | "don't" | "have" or is_helping or is_subject or doer_key == "you"
  }

  // "And so did the ball" and ", did Tom?" have no more to say, but nor has "so had a drink".
  mention = question.doer.mentions[0]
  after = key_at(sentence, question.doer.end)
  if after is "" | "," or links.is_conjunction(after) {
    if before == "so" and (question.doer.traits.kind is not :thing or mention.form is :the) {
      return true
    }

    if before == "," and after == "" and mention.name is not none { return true }
  }

  // "And did a hand stand" and "and had the dog washed" go on with the doer that they have.
  is_plain = mention.name is not none
    or doer_key == "you"
    or (not mention.form.is_indefinite() and mention.joint is not :owns)
      and (verbs.helped_forms(helper) is [:base]
        or phrases.phrase_at(sentence, question.doer.end + 1, :object) is not none)
  follows_link and (is_subject or (is_helping and is_plain))
}

fn helps_a_verb(sentence: [Token], question: Question) -> Bool {
  forms = verbs.helped_forms(key_at(sentence, question.helper_at))
  at = phrases.skip_adverbs(sentence, question.doer.end)
  forms.any(form => verbs.is_form(key_at(sentence, at), form))
    or (forms is [:base] and may_be_new_verb(sentence, at))
}

// As in "did Tom glomp".
fn may_be_new_verb(sentence: [Token], at: Int) -> Bool {
  key = key_at(sentence, at)
  phrases.is_open(sentence, at) and not nouns.is_known(key) and verbs.base_of(key) is none
}
