// The words that a swing turns, apart from verbs. Each pair works both ways, and where a word is in
// several, the first one decides.
import ./story { Twin }

// A pair's "a/b" gives both a's opposite and b's.
pub fn pairs(list: Str) -> Map<Text, Text> {
  var found = Map<Text, Text>()
  for pair in list.words() {
    (left, some(right)) = pair.cut('/') else panic("a pair has a slash")
    if not found.has(left) { found[left] = right }
    if not found.has(right) { found[right] = left }
  }

  found
}

pub const qualities = pairs("""
  big/small huge/tiny little/big large/small enormous/tiny gigantic/tiny massive/tiny tall/short
  long/short high/low wide/narrow deep/shallow fat/thin thick/thin light/dark heavy/light fast/slow
  quick/slow speedy/slow hot/cold warm/cool boiling/freezing wet/dry soggy/dry clean/dirty
  muddy/clean tidy/messy neat/messy full/empty hungry/full old/young new/old hard/soft easy/hard
  difficult/easy rough/smooth bumpy/smooth sharp/blunt loud/quiet noisy/quiet silent/noisy
  bright/dim shiny/dull black/white sunny/rainy cloudy/clear windy/calm stormy/calm happy/sad
  glad/sorry cheerful/grumpy unhappy/happy upset/pleased angry/calm cross/calm excited/bored
  exciting/boring interesting/boring fun/boring brave/scared afraid/unafraid frightened/fearless
  bold/shy proud/ashamed kind/mean unkind/kind nice/nasty cruel/kind gentle/fierce wild/tame
  friendly/unfriendly polite/rude good/bad naughty/good evil/good wicked/good lovely/horrible
  wonderful/terrible great/awful beautiful/ugly pretty/ugly clever/foolish smart/foolish
  wise/foolish silly/sensible funny/serious strong/weak rich/poor safe/dangerous scary/comforting
  careful/careless lucky/unlucky fair/unfair right/wrong true/false real/imaginary awake/asleep
  alive/dead tired/lively sleepy/lively lazy/busy sick/healthy ill/healthy sweet/sour yummy/yucky
  tasty/yucky delicious/disgusting fresh/stale smelly/fragrant open/shut tight/loose
  straight/crooked curly/straight steep/flat slippery/sticky hairy/bald greedy/generous
  selfish/generous visible/invisible strange/ordinary magic/ordinary cheap/expensive early/late
  many/few bigger/smaller biggest/smallest taller/shorter tallest/shortest longer/shorter
  longest/shortest higher/lower highest/lowest faster/slower fastest/slowest older/younger
  oldest/youngest stronger/weaker strongest/weakest louder/quieter loudest/quietest
  hotter/colder hottest/coldest happier/sadder happiest/saddest heavier/lighter harder/softer
  better/worse best/worst favorite/worst favourite/worst
  """)

pub const adverbs = pairs("""
  quickly/slowly loudly/quietly noisily/quietly softly/loudly happily/sadly gently/roughly
  kindly/unkindly nicely/nastily bravely/timidly boldly/shyly angrily/calmly politely/rudely
  carefully/carelessly luckily/unluckily fortunately/unfortunately suddenly/gradually well/badly
  tightly/loosely neatly/messily always/never often/rarely together/apart more/less
  forwards/backwards forward/backward upstairs/downstairs indoors/outdoors uphill/downhill
  everywhere/nowhere yes/no hello/goodbye hooray/boo
  """)

pub const prepositions = pairs("up/down over/under above/below inside/outside with/without")

pub const nouns = pairs("""
  friend/enemy friends/enemies hero/villain heroes/villains giant/dwarf giants/dwarfs winner/loser
  winners/losers day/night days/nights sun/moon summer/winter top/bottom floor/ceiling sky/ground
  hill/valley hills/valleys question/answer questions/answers dream/nightmare truth/lie
  everyone/nobody everybody/nobody everything/nothing
  """)

pub const times = pairs("""
  before/after earlier/later first/last morning/evening beginning/end sunrise/sunset dawn/dusk
  """)

// There's a lookup for each kind of word, so "light" has a twin as a quality and none as a noun.
pub fn of_noun(key: Str) -> Twin? { twin_in(nouns, key) }

pub fn of_quality(key: Str) -> Twin? { twin_in(qualities, key) }

pub fn of_small_word(key: Str) -> Twin? { twin_in(adverbs, key) else twin_in(prepositions, key) }

fn twin_in(kind: Map<Text, Text>, key: Str) -> Twin? {
  if times.get(key) is some(text) { return Twin { text, way: :time } }
  Twin { text: try kind.get(key), way: :opposites }
}

expect of_quality("small") == Twin { text: "big", way: :opposites }
expect of_noun("morning") == Twin { text: "evening", way: :time }
expect of_quality("purple") is none and of_noun("light") is none
