// English verbs: their forms, their opposites, and which of them agree with a doer.
import ./opposites
import ./story { Twin }
import ./vocabulary { Taught }
import ./words { listed_class, set }

// As in go, goes, went, gone and going.
pub type Form = base | third_person | past | participle | ing

// The participle is left out where it's the same as the past.
const irregular_list = """
  be/was/been have/had do/did/done go/went/gone beat/beat/beaten become/became/become
  begin/began/begun bend/bent bite/bit/bitten blow/blew/blown break/broke/broken bring/brought
  build/built burst/burst buy/bought catch/caught choose/chose/chosen come/came/come creep/crept
  cut/cut dig/dug draw/drew/drawn drink/drank/drunk drive/drove/driven eat/ate/eaten
  fall/fell/fallen feed/fed feel/felt fight/fought find/found fling/flung fly/flew/flown
  forget/forgot/forgotten forgive/forgave/forgiven freeze/froze/frozen get/got give/gave/given
  grow/grew/grown hang/hung hear/heard hide/hid/hidden hit/hit hold/held hurt/hurt keep/kept
  know/knew/known lead/led leave/left lend/lent let/let lie/lay/lain lose/lost make/made meet/met
  pay/paid put/put read/read ride/rode/ridden ring/rang/rung rise/rose/risen run/ran/run say/said
  see/saw/seen sell/sold send/sent shake/shook/shaken shine/shone shoot/shot show/showed/shown
  shrink/shrank/shrunk shut/shut sing/sang/sung sink/sank/sunk sit/sat sleep/slept slide/slid
  speak/spoke/spoken spend/spent spin/spun stand/stood steal/stole/stolen stick/stuck sting/stung
  sweep/swept swim/swam/swum swing/swung take/took/taken teach/taught tear/tore/torn tell/told
  think/thought throw/threw/thrown understand/understood wake/woke/woken wear/wore/worn win/won
  write/wrote/written light/lit mean/meant upset/upset
  """

const regular_list = """
  agree answer appear arrive ask attack bake bark believe blame boo bore borrow bounce brush bump
  call calm carry chase cheer chew clap clean clear climb close comfort cook cool copy count cover
  crash crawl creak cross cry cuddle dance decide defend depart destroy dirty disagree disappear
  dislike dream dress drop dry empty end enjoy enter escape excite fetch fill finish fix float
  follow frighten frown giggle gobble grab grin growl guess hand happen hate help hinder hop hope
  hug hurry invite jump kick kiss knock land laugh learn lick lift like listen live lock look love
  lower melt mend mess miss move need nibble notice offer open pack paint pass pat pick pinch play
  please point poke pop pour pretend pull push race rain raise reach remember rescue roar roll save
  scare score scratch scream seem share shout sigh skip slip slow smell smile sneeze sniff snow sob
  sound splash squash start stay stop stroke surprise swallow switch tag talk tame taste tease thank
  tickle tidy tie tire toss touch trick trip try turn unlock unpack untie use vanish visit wag wait
  walk want warm wash watch wave wet whisper wish wobble wonder work yawn yell
  """

const opposite_verbs = opposites.pairs("""
  love/hate like/dislike enjoy/dislike find/lose win/lose open/close shut/open push/pull laugh/cry
  giggle/sob smile/frown grin/frown shout/whisper yell/whisper scream/whisper start/stop come/go
  enter/leave arrive/depart give/take buy/sell throw/catch drop/lift raise/lower stand/sit rise/fall
  float/sink build/destroy break/mend fix/break remember/forget melt/freeze grow/shrink fill/empty
  appear/disappear vanish/appear cheer/boo help/hinder lock/unlock tie/untie pack/unpack walk/run
  follow/lead attack/defend agree/disagree frighten/comfort scare/comfort
  """)

// These turn as a whole, since "woke up" isn't the opposite of "woke down".
const opposite_phrasals = opposites.pairs("""
  wake+up/fall+asleep pick+up/put+down put+on/take+off turn+on/turn+off switch+on/switch+off
  fall+off/climb+on get+on/get+off jump+on/jump+off go+in/come+out go+out/come+in get+up/fall+down fall+over/get+up
  give+up/carry+on go+away/come+back run+away/run+back tidy+up/mess+up
  """)

const irregulars = Map.of(irregular_list.words().list(), entry => {
  parts = entry.split('/').list()
  (copy parts[0], (copy parts[1], copy parts[parts.size - 1]))
})

// The base of each form of each verb that we know.
const bases = index_forms()

fn index_forms() -> Map<Text, Text> {
  var found = Map<Text, Text>()
  for base in irregulars.keys() + set(regular_list).keys() {
    for form in Form.all { found[conjugate(base, form)] = base }
  }

  found
}

pub fn base_of(key: Str) -> Text? {
  if bases.get(key) is some(base) { base } else { Taught.find(:verb, key)?.word }
}

pub fn is_form(key: Str, form: Form) -> Bool {
  base_of(key) is some(base) and conjugate(base, form) == key
}

pub fn conjugate(base: Str, form: Form) -> Text {
  match form {
    :base => base
    :third_person => third_person(base)
    :past => if irregulars.get(base) is some((past, _)) { past } else { regular_past(base) }
    :participle => if irregulars.get(base) is some((_, done)) { done } else { regular_past(base) }
    :ing => with_ing(base)
  }
}

fn third_person(base: Str) -> Text {
  if base == "be" { return "is" }
  if base == "have" { return "has" }
  if ends_in_consonant_and_y(base) { return "{base.trim_suffix("y")}ies" }
  needs_e = base is "go" | "do" or ["s", "x", "z", "ch", "sh"].any(end => base.ends_with(end))
  if needs_e { "{base}es" } else { "{base}s" }
}

fn regular_past(base: Str) -> Text {
  if ends_in_consonant_and_y(base) { return "{base.trim_suffix("y")}ied" }
  if base.ends_with("e") { "{base}d" } else { "{doubled(base)}ed" }
}

fn with_ing(base: Str) -> Text {
  if base.strip_suffix("ie") is some(stem) { return "{stem}ying" }
  if base == "be" or ["ee", "oe", "ye"].any(end => base.ends_with(end)) { return "{base}ing" }
  "{base.strip_suffix("e") else doubled(base)}ing"
}

fn is_vowel(letter: u8) -> Bool { letter is 'a' | 'e' | 'i' | 'o' | 'u' }

fn ends_in_consonant_and_y(base: Str) -> Bool {
  base.bytes is [.., before, 'y'] and not is_vowel(before)
}

// "Hop", "unzip" and "squat" double the last letter before an ending, and "jump" and "open" don't.
fn doubled(base: Str) -> Text {
  [.., before, last] = base.bytes else return base
  is_stressed = base.trim_prefix("un").bytes.count(is_vowel) - base.count("qu") == 1
    or base is "begin" | "forget"
  is_closed = is_vowel(before) and not is_vowel(last) and last is not 'w' | 'x' | 'y'
  if is_stressed and is_closed { "{base}{Char(last)}" } else { base }
}

// The base of a verb such as "glomps", whether or not we know it.
pub fn guess_base(third: Str) -> Text {
  if base_of(third) is some(base) { return base }
  if third.size > 4 and third.strip_suffix("ies") is some(stem) { return "{stem}y" }
  has_e = ["sses", "xes", "zzes", "ches", "shes"].any(end => third.ends_with(end))
  third.trim_suffix(if has_e { "es" } else { "s" })
}

// The verb's usual opposite, in this form.
pub fn twin(base: Str, form: Form) -> Twin? {
  Twin { text: conjugate(try opposite_verbs.get(base), form), way: :opposites }
}

// The same, unless a lesson overrules it.
pub fn as_taught(base: Str, form: Form, usual: Twin?) -> Twin? {
  entry = Taught.find(:verb, base) else return usual
  Twin { text: conjugate(try entry.opposite, form), way: :opposites }
}

// The opposites of a verb and its particle, such as "pick" and "up". The verb's is in this form.
pub fn phrasal_twins(base: Str, particle: Str, form: Form) -> (Twin, Twin)? {
  (verb, other) = (try opposite_phrasals.get("{base}+{particle}")).cut('+')
  (Twin { text: conjugate(verb, form), way: :opposites }, Twin { text: try other, way: :opposites })
}

// The singular and plural of a helping verb that agrees with its doer.
pub table agreeing_helper(key: Str) -> (Str, Str)? {
  "is" or "are" or "am"                        => ("is", "are")
  "was" or "were"                              => ("was", "were")
  "has" or "have"                              => ("has", "have")
  "does" or "do"                               => ("does", "do")
  "isn't" or "aren't" or "isnt" or "arent"     => ("isn't", "aren't")
  "wasn't" or "weren't" or "wasnt" or "werent" => ("wasn't", "weren't")
  "hasn't" or "haven't" or "hasnt" or "havent" => ("hasn't", "haven't")
  "doesn't" or "don't" or "doesnt" or "dont"   => ("doesn't", "don't")
  else                                         => none
}

// "I" takes a plural verb, except for "to be".
pub table with_i(singular: Str, plural: Str, is_before: Bool) -> Str {
  "is"              | _ | _     => "am"
  "isn't"           | _ | false => "am not"
  "was" or "wasn't" | _ | _     => singular
  _                 | _ | _     => plural
}

const steady_helpers = set("""
  can could will would shall should may might must did had cannot can't couldn't won't wouldn't
  shouldn't mustn't didn't hadn't cant couldnt wont wouldnt didnt
  """)

pub fn is_helper(key: Str) -> Bool { steady_helpers.has(key) or agreeing_helper(key) is not none }

pub fn is_be(key: Str) -> Bool {
  key is "be" | "been" | "being"
    or agreeing_helper(key) is some((_, "are" | "were" | "aren't" | "weren't"))
}

// A word such as "glomped" is taken for a verb in the past, even if we don't know it.
pub fn is_past(key: Str) -> Bool {
  if base_of(key) is some(base) { return conjugate(base, :past) == key }
  key.size > 4 and key.ends_with("ed") and not key.ends_with("eed") and listed_class(key) is none
}

// Whether this can be the first verb after a doer.
pub fn can_follow_doer(key: Str, is_plural: Bool) -> Bool {
  is_helper(key) or is_past(key) or is_form(key, if is_plural { :base } else { :third_person })
}

// Whether this first verb is for more than one doer. It's none where it would be the same for one.
pub fn is_for_many(key: Str) -> Bool? {
  if agreeing_helper(key) is some((_, plural)) {
    return key.replace("'", "") == plural.replace("'", "")
  }

  if is_form(key, :third_person) { return false }
  if is_form(key, :base) and not is_past(key) { true } else { none }
}

// These hardly ever end the name of a thing, as "ride" and "wash" do.
const only_verbs = set("""
  agree appear arrive ask bake be become begin believe borrow bring buy carry choose come creep
  decide defend depart destroy disagree disappear dislike do eat enjoy enter excite fetch find
  follow forget forgive frighten get give go gobble grow happen hate have hear help hide hinder
  hurry invite keep know learn leave lend like listen live lose love make meet need pretend remember
  say see seem sell send sing sit speak spend teach tell thank think understand unlock unpack untie
  vanish want write
  """)

// Whether this is a verb's base or third person that could also be a noun or its plural.
pub fn can_be_noun(key: Str) -> Bool {
  base = base_of(key) else return false
  (key == base or key == third_person(base))
    and not only_verbs.has(base)
    and (not is_past(key) or key == "cut")
    and listed_class(key) is none
}

// These can have two objects, as in "gave the dog food".
const giving = set("give hand pass send show offer lend sell bring buy feed teach tell read pay")

pub fn is_giving(key: Str) -> Bool { base_of(key) is some(base) and giving.has(base) }

// These can be followed by a quality, as in "felt dizzy".
pub fn is_linking(key: Str) -> Bool {
  is_be(key)
    or base_of(key) is some("become" | "seem" | "look" | "feel" | "sound" | "smell" | "taste")
}

// So can these, as in "got cross" and "went dark".
pub fn takes_quality(key: Str) -> Bool {
  is_linking(key) or base_of(key) is some("get" | "go" | "come" | "turn" | "grow" | "stay" | "keep")
}

// These can be followed by someone and what they do, as in "made Tom cry".
pub fn takes_doing(key: Str) -> Bool {
  base_of(key) is some("make" | "let" | "help" | "see" | "hear" | "watch" | "feel" | "notice")
}

// A "to" after one of these leads to a verb, and not to a place.
pub fn takes_infinitive(key: Str) -> Bool {
  base_of(key) is some(
    "want" | "like" | "love" | "hate" | "try" | "learn" | "need" | "start" | "begin" | "decide"
      | "forget" | "hope" | "pretend"
  )
}

// These can be followed by a whole clause, as in "thought Tom hid".
const reporting = set("""
  say think know hope wish believe decide remember forget pretend see hear notice dream guess shout
  whisper yell
  """)

pub fn is_reporting(key: Str) -> Bool { base_of(key) is some(base) and reporting.has(base) }

// The forms that can follow a helper, as in "was chasing", "had chased" and "will chase".
pub fn helped_forms(helper: Str) -> List<Form> {
  if is_be(helper) { return [:ing, :participle] }
  if helper.starts_with("ha") { [:participle] } else { [:base] }
}

// A verb's form, where there's no grammar around it to go by.
pub fn likeliest_form(key: Str) -> Form? {
  try [Form.past, :base, :third_person, :ing, :participle].first_where(form => is_form(key, form))
}
