// What the spelling of a noun or a name tells us about whoever it stands for.
import ./opposites
import ./story { Kind, Pronoun, Traits }
import ./verbs
import ./vocabulary { Taught, is_taught }
import ./words { set }

const women = set("""
  girl woman lady mum mom mummy mommy mother sister aunt auntie grandma granny nana daughter queen
  princess witch fairy mermaid mrs ms miss
  """)

const men = set("boy man dad daddy father brother uncle grandpa grandad son king prince wizard mr")

// These are only a she or a he, or known at all, once they've been taught. The one exception is
// `is_keeper`, which always counts them.
const more_women = set("""
  niece wife lass bride grandmother granddaughter stepmother policewoman waitress actress empress
  goddess heroine cowgirl schoolgirl
  """)

const more_men = set("""
  nephew husband lad gentleman grandfather grandson stepfather policeman fireman postman emperor lord
  cowboy schoolboy
  """)

const people = set("""
  child kid baby person friend enemy teacher bully cousin twin neighbor neighbour doctor dr pirate
  hero villain giant dwarf elf knight clown winner loser parent stranger caretaker thief
  """)

const animals = set("""
  dog puppy cat kitten bird duck goose owl pigeon crow hen chicken fish frog toad snail slug worm
  ant bee wasp fly spider butterfly beetle bug mouse rat rabbit bunny hamster squirrel hedgehog fox
  wolf bear lion tiger monkey elephant horse pony cow pig sheep goat deer snake shark octopus dragon
  dinosaur unicorn monster ghost troll alien robot teddy
  """)

// These two lists only settle whether take turns, in taking.stet.
const more_animals = set("""
  animal pet doggy doggie pup kitty gerbil ferret tortoise turtle lizard goldfish budgie parrot
  chick duckling swan penguin donkey foal lamb calf piglet tadpole caterpillar ladybird ladybug crab
  badger panda zebra giraffe crocodile
  """)

const keepers = set("vet farmer owner keeper zookeeper shopkeeper breeder")

pub fn is_animal(key: Str) -> Bool {
  animals.has(singular(key)) or more_animals.has(singular(key))
}

// Whether an animal can be taken from this person, whom we may not otherwise know to be one. So
// "took the cat from the policeman" turns with no lesson.
pub fn is_keeper(key: Str) -> Bool {
  one = singular(key)
  keepers.has(one) or more_women.has(one) or more_men.has(one)
}

const things = set("""
  swing slide seesaw roundabout sandpit sandbox sand sandcastle castle bar frame ladder rope ball
  bat kite hoop bike scooter skateboard toy doll balloon bucket spade stick stone rock puddle mud
  water rain snow snowball wind cloud rainbow star tree leaf branch bush grass flower rose daisy
  lily park playground garden school house gate fence wall bench door window bell whistle pond road
  car bus boat box bag book hat coat shoe sock boot hand foot head knee nose tail hair tooth apple
  egg cake cookie biscuit sweet sandwich ice cream juice milk bone food lunch dinner breakfast tea
  drink snack game race tag football song story picture present hug kiss push trick bed dress
  building string ring thing sled shed seed light cross tire
  """)

// Whoever throws a ball at one of these is more likely there than aiming at it.
pub const venues = set("""
  park playground school nursery home house garden beach seaside pool farm zoo fair party picnic shop
  """)

const other_places = set("""
  room classroom bedroom bathroom kitchen hall library building castle shed tent cave sandpit sandbox
  field yard forest town village
  """)

// Verbs that very often end the name of something that happens, as in "a bike ride".
const events = set("trip ride walk fight show play race dance visit")

pub fn is_event(key: Str) -> Bool { events.has(key.trim_suffix("s")) }

// A quality that's a noun in "the school fair" and "a night light".
pub fn is_second_quality(key: Str) -> Bool { key is "fair" | "light" }

// A plural that can begin the name of one thing, as in "a police car".
pub fn is_leading_plural(key: Str) -> Bool { key is "police" | "sports" | "clothes" }

const times = set("""
  day night morning afternoon evening time while week year hour minute moment ages playtime
  bedtime summer winter spring autumn beginning end way lot bit monday tuesday wednesday thursday
  friday saturday sunday a.m. p.m.
  """)

const indefinites = set("""
  everyone everybody everything someone somebody something anyone anybody anything nobody nothing
  """)

const girls_names = set("""
  alice amelia amy ana anna ava bella beth chloe daisy ella ellie emily emma eva eve fatima freya
  grace hannah holly isla ivy jane jill julia kate katie lily lisa lucy maria mary maya mei mia
  molly nina olivia poppy priya rose ruby sally sara sarah sofia sophie sue zara zoe zoë chloé
  mum mom mummy mommy mother grandma granny nana
  """)

const boys_names = set("""
  adam ahmed ben bill billy bob carlos dan daniel david ethan finn fred george harry henry jack
  jacob jake james jim joe john leo liam lucas luke mark max mike noah oliver omar oscar paul peter
  raj ted theo thomas tim tom will william
  dad daddy father grandpa grandad
  """)

pub fn is_first_name(key: Str) -> Bool { girls_names.has(key) or boys_names.has(key) }

const irregular_plurals = Map.of(
  """
    child/children person/people man/men woman/women mouse/mice goose/geese foot/feet tooth/teeth
    leaf/leaves wolf/wolves elf/elves thief/thieves hero/heroes bus/buses cookie/cookies
    """.words()
    .list(),
  pair => (copy pair.cut('/').0, copy (pair.cut('/').1 else panic("a pair has a slash"))),
)

const irregular_singulars =
  Map.of_pairs(irregular_plurals.map((one, many) => (copy many, copy one)))

const only_look_plural = set("news maths gas lens omen amen ramen carmen specimen abdomen")

pub fn is_plural(key: Str) -> Bool {
  is_spelled_as_plural(key) or (Taught.find(:noun, key) is some(entry) and entry.word != key)
}

fn is_spelled_as_plural(key: Str) -> Bool {
  if only_look_plural.has(key) { return false }
  irregular_singulars.has(key)
    or key is "police" | "cattle"
    or key.ends_with("men")
    or (key.ends_with("s") and not ["ss", "us", "is", "'s"].any(end => key.ends_with(end)))
}

// A regular plural is spelled like a verb's third person.
pub fn plural(one: Str) -> Text {
  if irregular_plurals.get(one) is some(many) { return many }
  is_same = one is "sheep" | "fish" | "goldfish" | "deer" | "reindeer" or is_spelled_as_plural(one)
  if is_same { one } else { verbs.conjugate(one, :third_person) }
}

const one_or_many = set("sheep fish goldfish deer reindeer family team class")

// Whether both "is" and "are" can follow it.
pub fn may_be_one_or_many(key: Str) -> Bool { one_or_many.has(key) }

fn singular(key: Str) -> Text {
  if irregular_singulars.get(key) is some(one) { return one }
  if Taught.find(:noun, key) is some(entry) { return entry.word }
  if is_spelled_as_plural(key) { verbs.guess_base(key) } else { key }
}

pub fn known_kind(key: Str) -> Kind? {
  one = singular(key)
  if only_pronoun(one) is not none or people.has(one) { return :person }
  if animals.has(one) { return :animal }
  if times.has(one) or times.has(key) { return :time }
  if indefinites.has(one) { return :anyone }
  if things.has(one) or opposites.nouns.has(one) or is_new(one) { :thing } else { none }
}

// Whether only a lesson has told us of this noun. One that we know as a verb, as we do "run", is
// still read as before.
pub fn is_new(one: Str) -> Bool {
  is_taught(:noun, one) and verbs.base_of(one) is none and words.listed_class(one) is none
}

pub fn is_known(key: Str) -> Bool { known_kind(key) is not none }

pub fn is_known_plural(key: Str) -> Bool {
  is_plural(key)
    and [singular(key), copy key.trim_suffix("s")].any(
      one => one != key and (is_known(one) or is_place(one) or is_taught(:noun, one))
    )
}

// Whether it's somewhere that can be entered.
pub fn is_place(key: Str) -> Bool { venues.has(singular(key)) or other_places.has(singular(key)) }

pub fn traits_of_noun(key: Str) -> Traits {
  kind = known_kind(key) else :thing
  pronoun: Pronoun? = if is_plural(key) {
    :they
  } else if kind is :thing {
    :it
  } else {
    gender(key)
  }

  Traits { kind, pronoun, is_plural: is_plural(key) }
}

pub fn traits_of_name(key: Str) -> Traits {
  kind: Kind = if known_kind(key) is some(:time) { :time } else { :person }
  Traits { kind, pronoun: gender(key.cut(' ').0.trim_suffix(".")) }
}

fn gender(key: Str) -> Pronoun? {
  if girls_names.has(key) { return :she }
  if boys_names.has(key) { :he } else { only_pronoun(key) }
}

// As "auntie" is. A lesson adds nothing to these, as it may to `only_pronoun`.
pub fn is_he_or_she_untaught(key: Str) -> Bool { women.has(key) or men.has(key) }

// Of a noun that's only for a he or only for a she.
pub fn only_pronoun(key: Str) -> Pronoun? {
  if women.has(key) { return :she }
  if men.has(key) { return :he }
  if not is_taught(:noun, key) { return none }
  if more_women.has(key) { :she } else if more_men.has(key) { :he } else { none }
}

pub fn pronoun_of(key: Str) -> Pronoun? {
  try Pronoun.all.first_where(each => {
    key.equals_no_case_ascii(each.subject) or [each.object, each.owner, each.reflexive].has(key)
  })
}

// "You" and "it" are in neither list, since they don't show which part they play.
pub fn is_subject_pronoun(key: Str) -> Bool { key is "i" | "he" | "she" | "we" | "they" }

pub fn is_object_pronoun(key: Str) -> Bool { key is "me" | "him" | "her" | "us" | "them" }

// Such as "my". It's true of "her", which may be an object too.
pub fn is_owner_pronoun(key: Str) -> Bool { Pronoun.all.any(each => each.owner == key) }

// The word without any "'s", or without the apostrophe of "dogs'".
pub fn without_s(word: Str) -> Str { owner_in(word) else word }

// "mia" for "mia's", and "dogs" for "dogs'". It's none if the word doesn't own anything.
pub fn owner_in(word: Str) -> Str? {
  for ending in ["'s", "’s", "'S", "’S", "'", "’"] {
    if word.strip_suffix(ending) is some(owner) and not owner.is_empty() { return owner }
  }

  none
}
