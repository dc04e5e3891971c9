// What kind of word each word is, as far as its spelling tells. Verbs are in verbs.stet.
import unicode
import ./nouns
import ./opposites
import ./story { Twin, Word }
import ./tokens { Token }
import ./verbs
import ./vocabulary { is_taught }

// An open word may be a noun, a name or a verb, or one that we've never met.
pub type Class = determiner | number | quality | adverb | preposition | small_word | open

pub fn set(list: Str) -> Set<Text> { Set.of(list.words().map(word => copy word)) }

const determiners = set("a an the some another this that these those every each any no both all")

const numbers = set("""
  one two three four five six seven eight nine ten eleven twelve thirteen fourteen fifteen sixteen
  seventeen eighteen nineteen twenty thirty forty fifty hundred thousand million several
  """)

pub const colors =
  set("red orange yellow green blue purple pink brown black white gray grey golden")

const other_qualities = set("""
  other same next first last second third whole own round square fluffy furry spotty stripy rusty
  squeaky wobbly bouncy dizzy thirsty cheeky sneaky lonely jolly chilly cute ready alone sure fine
  secret special wooden broken lost stuck cuddly sparkly wriggly prickly woolly wooly bubbly frilly
  grizzly wiggly squiggly giggly snuggly tickly crinkly wrinkly crumbly crackly twinkly jingly
  jiggly knobbly pebbly freckly spindly drizzly scaly oily hilly ghostly ghastly elderly deadly
  cowardly burly
  """)

// These can come between "the" and a quality.
pub const intensifiers = set("very really so too quite rather extremely super most")

const adverbs = set("""
  not just also even still almost nearly only soon now then again once twice ever sometimes already
  yet here there away back home today yesterday tomorrow tonight later earlier instead anyway
  ahead aside sideways somewhere anywhere forever far much enough upside maybe perhaps please
  """)

const prepositions = set("""
  about across after against along among around at before behind beneath beside between by during
  for from in into like near of off on onto out past than through to toward towards underneath
  until upon
  """)

const small_words = set("""
  and but or nor because when while if as although though since unless whether who whom whose which what
  where why how oh wow ouch oops hey hi okay ok whee splash bang boom crash thanks
  """)

const nouns_in_ly = set("""
  family belly jelly lolly dolly bully fly butterfly dragonfly firefly trolley lily welly telly
  brolly assembly
  """)

pub fn class(key: Str) -> Class {
  if listed_class(key) is some(listed) { return listed }

  // A noun is still one after it has been taught as something else, and so is a verb.
  if is_taught(:adjective, key) and not nouns.is_known(key) { return :quality }
  is_adverb = (key.size > 4 and key.ends_with("ly") and not nouns_in_ly.has(key))
    or (is_taught(:adverb, key) and not nouns.is_known(key) and verbs.base_of(key) is none)
  if is_adverb and not is_taught(:verb, key) and not is_taught(:noun, key) {
    :adverb
  } else {
    :open
  }
}

pub fn listed_class(key: Str) -> Class? {
  if determiners.has(key) { return :determiner }
  if numbers.has(key) or (key.get(0) is some(first) and first.is_digit()) { return :number }
  if opposites.qualities.has(key) or colors.has(key) or other_qualities.has(key) { return :quality }
  if prepositions.has(key) or opposites.prepositions.has(key) { return :preposition }
  if adverbs.has(key) or intensifiers.has(key) or opposites.adverbs.has(key) { return :adverb }
  if small_words.has(key) { :small_word } else { none }
}

// The token as a word of the story, whose twin has the same capitals.
pub fn word(token: Token, twin: Twin?) -> Word {
  if token.is_in_idiom { return Word { text: token.text } }
  Word {
    text: token.text,
    twin: twin.map(found => Twin { ..found, text: in_case_of(token.text, found.text) }),
  }
}

pub fn in_case_of(model: Str, text: Str) -> Text {
  if tokens.is_shouted(model) { return unicode.upper(text) }
  if tokens.starts_with_capital(model) { capitalize(text) } else { text }
}

pub fn shouted_if(is_shouted: Bool, text: Str) -> Text {
  if is_shouted { unicode.upper(text) } else { text }
}

// Gives the first letter a capital, unless a digit comes before it.
pub fn capitalize(text: Str) -> Text {
  (marks, rest) = unicode.split_prefix_where(text, c => not (unicode.is_letter(c) or c.is_digit()))
  first = rest.char_list().first() else return text
  "{marks}{unicode.title_char(first)}{rest[first.utf8_size()..]}"
}

const silent_h = ["hour", "honest", "honor", "honour", "heir"]

const sounds_of_y_or_w = [
  "unic", "unif", "univ", "uniq", "unio", "unit", "uk", "eu", "ewe", "once", "one-",
]

const vowels = ascii_set("aeiouy")
const non_letters = ascii_set_where(c => c is not 'a'..='z')

// The letters whose names begin with a vowel.
const said_with_vowel = ascii_set("aefhilmnorsx")

// Chooses by the sound of the word that follows, as in "an hour" and "a unicorn".
pub fn a_or_an(next: Str) -> Str {
  key = unicode.nfd(unicode.lower(next))
  letters = key[..key.find_in(non_letters) else key.size]

  // "X-ray" and "MP3" are spelled out.
  is_spelled_out = (letters.size == 1 and key.is_ascii())
    or (letters.size > 1 and letters.find_in(vowels) is none and tokens.is_shouted(next))
  if is_spelled_out {
    return if said_with_vowel.has(key[0]) { "an" } else { "a" }
  }

  // The "u" of "utensil" has one consonant after it, as in "use". It doesn't sound so in "un", "up"
  // or "Uber".
  if letters.bytes is ['u', second, third, ..]
      and second is not 'b' | 'n' | 'p'
      and not vowels.has(second)
      and vowels.has(third) {
    return "a"
  }

  if key == "one" or sounds_of_y_or_w.any(start => key.starts_with(start)) { return "a" }
  is_vowel = key.get(0) is some('a' | 'e' | 'i' | 'o' | 'u' | '8')
    or key.cut('-').0 is "11" | "18"
    or silent_h.any(start => key.starts_with(start))
  if is_vowel { "an" } else { "a" }
}

test "a or an goes by sound" {
  expect a_or_an(each("Ugly", "honest", "unkind", "8", "éclair")) == "an"
  expect a_or_an(each("tiny", "huge", "unicorn", "useful", "one", "110")) == "a"
}
