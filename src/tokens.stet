// Splits a typed line into sentences, and each sentence into words and punctuation marks.
import unicode
import ./capitals
import ./contractions
import ./kinds { Effect }
import ./story { Attachment }
import ./usage { Usage }
import ./verbs
import ./words

pub data Token {
  text: Text,
  key: Text,        // in lower case and with plain apostrophes, for looking it up
  start: Size = 0,  // in its line
  mark: Attachment? = none,
  is_spoken: Bool = false,  // inside quotation marks, or one of them
  usage: Usage = :unsettled,
  effect: Effect = :usual,        // of the lessons
  is_in_idiom: Bool = false,      // so it has no opposite
  is_empty_it: Bool = false,      // it stands for nothing, by the list in empty_it.stet
  has_initial: Bool = false,      // "Sam B." is one token, so nothing can come between its parts
  is_shouted_name: Bool = false,  // it was typed "TOM", though its text is now "Tom"
}

// One sentence, exactly as it was typed, with its tokens and the bytes of the line that it came
// from.
pub data Typed { text: Text, tokens: List<Token>, start: Size, end: Size }
  where not tokens.is_empty()

pub fn Token.is_full_stop(self) -> Bool { @key is "." | "!" | "?" | "…" }

// Such as "Mr.", "p.m." or "Sam B."
fn Token.is_short_form(self) -> Bool { @mark is none and @key.ends_with(".") }

// A word in ALL CAPITALS is being shouted, which doesn't make it a name.
pub fn Token.is_capitalized(self) -> Bool {
  starts_with_capital(@text) and (@has_initial or not is_shouted(@text))
}

// The key of the token at this place. It's empty past either end, and in speech, whose grammar is
// left alone.
pub fn key_at(sentence: [Token], at: Int) -> Str {
  if sentence.get(at) is some(token) and not token.is_spoken { token.key } else { "" }
}

pub fn starts_with_capital(text: Str) -> Bool {
  text.char_list().first() is some(first) and unicode.is_upper(first)
}

pub fn has_letter(text: Str) -> Bool { text.char_list().any(unicode.is_letter) }

pub fn is_shouted(text: Str) -> Bool {
  letters = text.char_list()
  letters.count(unicode.is_upper) > 1 and not letters.any(unicode.is_lower)
}

pub fn is_title(key: Str) -> Bool {
  key.trim_suffix(".") is "mr" | "mrs" | "ms" | "dr" | "prof" | "st" | "mt" | "miss"
}

pub fn sentences(line: Str, from: Size = 0) -> List<Typed> {
  claim are_in_order(result)
  claim every typed in result { from <= typed.start and typed.end <= line.size }

  spans = scan(line[from..].char_list(), from)
  var found = List<Typed>(), sentence = List<Token>(), first = 0, at = 0
  while at < spans.size {
    invariant 0 <= first <= at and are_in_order(found)
    invariant every typed in found {
      from <= typed.start
        and typed.end <= line.size
        and first > 0
        and typed.end <= spans[first - 1].end
    }

    if initial_at(spans, at) is some((initial, end))
        and add_initial(edit sentence, initial, spans.get(end)?.token) {
      at = end
    } else {
      sentence.push(spans[at].token)
      at += 1
    }

    if at < spans.size and not ends_sentence(sentence, spans[at].token) { continue }
    (start, end) = (spans[first].start, spans[at - 1].end)
    found.push(Typed { text: line[start..end], tokens: contractions.expand(sentence), start, end })
    sentence.clear()
    first = at
  }

  found
}

// No sentence is empty, and no two share a byte.
pub spec fn are_in_order(sentences: [Typed]) -> Bool {
  every at, typed in sentences {
    typed.start < typed.end and every earlier in 0..at { sentences[earlier].end <= typed.start }
  }
}

// A capital letter and its dot, as one token, and the place after them. It may be "B.'s" or "J.K."
fn initial_at(spans: [Span], at: Int) -> (Token, Int)? {
  claim if result is some((_, end)) { at < end <= spans.size }

  token = spans[at].token
  if not starts_with_capital(token.text) or token.key is "a.m." | "p.m." { return none }
  letters = token.text.char_list()
  if letters is [_, '.', _, ..] and (token.is_short_form() or token.key.contains(".'")) {
    return (Token { ..token, has_initial: true }, at + 1)
  }

  // The dots of "I..." are a pause.
  dot = try spans.get(at + 1)
  is_dotted = dot.token.key == "." and dot.start == spans[at].end
  if letters.size > 1 or not is_dotted or spans.get(at + 2)?.token.key == "." { return none }
  (Token { ..token, text: "{token.text}.", key: "{token.key}.", has_initial: true }, at + 2)
}

// Returns false if this letter isn't an initial, since it's neither first nor after a name.
fn add_initial(edit sentence: List<Token>, initial: Token, next: Token?) -> Bool {
  // Nothing moves in speech, and its dot may be a full stop.
  if initial.is_spoken
      and initial.is_short_form()
      and next is some(word)
      and word.is_capitalized() {
    return false
  }

  if sentence.all(token => token.mark is :right) {
    sentence.push(initial)
    return true
  }

  if not capitals.can_take_initial(sentence, initial, next) { return false }
  edit name = sentence.last() else panic("there's a name")
  name.text.add(" {initial.text}")
  name.key.add(" {initial.key}")
  name.has_initial = true
  true
}

// A token, and the bytes of the line that it came from.
data Span { token: Token, start: Size, end: Size }

fn scan(chars: [Char], from: Size) -> List<Span> {
  claim every index, span in result {
    from <= span.start < span.end
      and every earlier in 0..index { result[earlier].end <= span.start }
  }

  var spans = List<Span>(), at = 0, offset = from
  var quote: Char? = none  // the mark that opened the speech that we're in
  while at < chars.size {
    invariant every index, span in spans {
      from <= span.start < span.end <= offset
        and every earlier in 0..index { spans[earlier].end <= span.start }
    }

    if chars[at].is_space() {
      offset += chars[at].utf8_size()
      at += 1
      continue
    }

    was_spoken = quote is not none
    var mark = if is_lone_hyphen(chars, at) {
      some(Attachment.neither)
    } else {
      attachment(chars[at])
    }

    if quote is some(opener) and closes_speech(opener, chars, at) {
      quote = none
      mark = :left
    } else if quote is none and opens_speech(chars, at) {
      quote = chars[at]
      mark = :right
    }

    end = if mark is none { word_end(chars, at, quote) } else { at + 1 }
    text = text_of(chars[at..end])
    key = key_of(text)
    token = Token { text, key, start: offset, mark, is_spoken: was_spoken or quote is not none }
    spans.push(Span { token, start: offset, end: offset + text.size })
    offset += text.size
    at = end
  }

  spans
}

table attachment(c: Char) -> Attachment? {
  '.' or ',' or ';' or ':' or '!' or '?' or '…' or ')' or '”' or '"' => :left
  '(' or '“' => :right
  '—' or '–' => :neither
  else       => none
}

pub fn is_dash(key: Str) -> Bool { key is "-" | "–" | "—" }

fn is_lone_hyphen(chars: [Char], at: Int) -> Bool {
  chars[at] == '-' and chars.get(at + 1) is some(next) and next.is_space()
}

pub fn key_of(text: Str) -> Text {
  key = unicode.lower(text).replace("’", "'").replace("‘", "'")
  long_form(key) else key
}

// The words that begin with an apostrophe.
table long_form(key: Str) -> Str? {
  "'til" or "'till"  => "until"
  "'cause" or "'cos" => "because"
  "'em"              => "them"
  "'bout"            => "about"
  "'tis" or "'twas"  => key
  else               => none
}

fn opens_speech(chars: [Char], at: Int) -> Bool {
  if chars[at] is not '\'' | '‘' { return chars[at] is '"' | '“' }
  rest = chars[at + 1..]
  word = text_of(rest[..rest.find_where(c => not unicode.is_letter(c)) else rest.size])
  if long_form("'{word.lower_ascii()}") is none { return true }

  // It's speech after all in `'Cause I say so,' said Mia`, whose next single quote closes it.
  next = rest.find_where(c => c is '\'' | '‘' | '’') else return false
  closes_speech(chars[at], rest, next)
    and rest[next - 1] is not 's'
    and not rest[next - 1].is_digit()
}

fn closes_speech(opener: Char, chars: [Char], at: Int) -> Bool {
  if opener is '"' | '“' { return chars[at] is '"' | '”' }
  is_apostrophe = is_letter_at(chars, at + 1)
  chars[at] is '\'' | '’' and not is_apostrophe
}

fn word_end(chars: [Char], start: Int, quote: Char?) -> Int {
  claim if start < chars.size { start < result }

  for at in start + 1..chars.size {
    if chars[at].is_space() or (quote is some(opener) and closes_speech(opener, chars, at)) {
      return at
    }

    is_in_number = chars[at] is '.' | ',' | ':'
      and chars[at - 1].is_digit()
      and chars.get(at + 1) is some(next)
      and next.is_digit()
    is_inches =
      chars[at] is '"' | '”' and chars[at - 1].is_digit() and not is_letter_at(chars, at + 1)
    is_in_initials = chars[at] == '.' and is_initial(chars, at - 1) and is_initial(chars, at + 1)
    if is_initial_with_ending(chars, at - 1) { continue }
    if attachment(chars[at]) is none or is_in_number or is_inches or is_in_initials { continue }

    // A short form keeps its dot.
    word = text_of(chars[start..at]).lower_ascii()
    is_short = (is_title(word) and word != "miss")
      or word == "etc"
      or (word.contains(".") and is_initial(chars, at - 1) and chars[at - 2] == '.')
    return if chars[at] == '.' and is_short { at + 1 } else { at }
  }

  chars.size
}

// The apostrophe of "B.'s" or "B.'ll" doesn't begin a speech.
fn is_initial_with_ending(chars: [Char], at: Int) -> Bool {
  [letter, '.', '\'' | '’', ..] = chars[at..] else return false
  rest = chars[at + 3..]
  ending = text_of(rest[..rest.find_where(c => not unicode.is_letter(c)) else rest.size])
  is_initial(chars, at) and unicode.is_upper(letter) and ending.lower_ascii() is "s" | "ll" | "d"
}

fn is_letter_at(chars: [Char], at: Int) -> Bool {
  chars.get(at) is some(c) and unicode.is_letter(c)
}

// A letter by itself, as both are in "p.m."
fn is_initial(chars: [Char], at: Int) -> Bool {
  is_letter_at(chars, at) and not is_letter_at(chars, at - 1) and not is_letter_at(chars, at + 1)
}

pub fn text_of(chars: [Char]) -> Text {
  claim result.size >= chars.size

  var text = ""
  for c in chars { text.push_char(c) }
  text
}

fn ends_sentence(so_far: [Token], next: Token) -> Bool {
  [.., last] = so_far else return false
  if next.mark is :left { return false }
  before = so_far.get(so_far.size - 2)
  follows_stop = before is some(token) and (token.is_full_stop() or token.is_short_form())
  if last.is_short_form() {
    return not last.is_spoken and ends_at_short_form(so_far, next)
  }

  if last.is_full_stop() {
    is_pause = follows_stop and last.key == "." and not starts_with_capital(next.text)
    return not last.is_spoken and not is_pause
  }

  // After a closing mark, `"Stop!" Mia said` goes on, but `Mia said "Stop!" Tom ran` doesn't.
  is_closing = last.mark is :left and last.key is not "," | ";" | ":"
  goes_on = next.mark is none and (so_far[0].is_spoken or not starts_with_capital(next.text))
  is_closing and follows_stop and not goes_on
}

// Its dot is a full stop too in "Mia ran at 3 p.m. Tom hid", but not in "At 3 p.m. Tom hid".
fn ends_at_short_form(so_far: [Token], next: Token) -> Bool {
  [.., before, last] = so_far else return false
  is_street = last.key == "st." and starts_with_capital(before.text)

  // No sentence begins with the verb of "Zoe said Sam B. LOVES Mia".
  is_doer = last.has_initial
    and is_shouted(next.text)
    and verbs.likeliest_form(next.key) is some(:past | :third_person)
    and not verbs.is_form(next.key, :base)
    and not verbs.is_helper(next.key)
  (is_street or not is_title(last.key))
    and not is_doer
    and words.capitalize(next.text) == next.text
    and next.mark is not :neither
    and so_far.any(
      token => verbs.is_helper(token.key)
        or verbs.is_past(token.key)
        or verbs.base_of(token.key) is not none
    )
}
