// Tells the writer's commands from the lines of their story.
import unicode
import ./lessons { Change, Kind, Lesson }
import ./story { Way }

// Something that changes the story, its world or the lessons, and so can be undone.
pub type Move =
  | write(Text)
  | erase(Int?)  // the sentence's number, or none if that's too big for an Int
  | swing(Way)
  | go_home
  | start_again
  | teach(Change)

pub type Command =
  | move(Move)
  | show
  | list_lessons
  | undo
  | help
  | quit
  | blank
  | which_way
  | unknown

pub table direction(way: Way) -> Str {
  :roles     => "forwards"
  :opposites => "sideways"
  :time      => "backwards"
}

table way_named(word: Str) -> Way? {
  "forwards" or "forward" or "roles"      => :roles
  "sideways" or "opposites" or "opposite" => :opposites
  "backwards" or "backward" or "time"     => :time
  else                                    => none
}

pub fn parse(line: Str) -> Command {
  lowered = unicode.trim(line).lower_ascii()
  is_punctuated = unicode.trim(lowered.trim_chars(ascii_set(".!?\""))) != lowered
  words = unicode.words(unicode.trim_where(lowered, c => c is '.' | '!'))
  if change_in(words) is some(change) { return :move(:teach(change)) }
  match words {
    [] => :blank
    ["swing"] => :which_way
    [word] | ["swing", word] | ["go", word] if way_named(word) is some(way) => :move(:swing(way))
    ["home"] | ["go", "home"] | ["swing", "home"] => :move(:go_home)
    ["new"] => :move(:start_again)
    ["erase", digits] if digits.bytes.all(byte => byte.is_digit()) =>
      :move(:erase(digits.parse_digits(10)))
    ["story"] => :show
    ["lessons"] => :list_lessons
    ["undo"] => :undo
    ["help"] | ["?"] => :help
    ["quit"] | ["exit"] => :quit
    // These are more likely to be mistyped commands than sentences.
    ["swing", _] if not is_punctuated => :which_way
    [_] if not is_punctuated => :unknown
    ["teach" | "keep" | "forget" | "erase", _, ..] if not ends_as_sentence(lowered) => :unknown
    else => :move(:write(line))
  }
}

fn change_in(words: [Str]) -> Change? {
  kind = try Kind.from_name(try words.get(1))
  match words {
    ["teach", _, word, opposite] =>
      :learn(Lesson { kind, word: unicode.lower(word), opposite: unicode.lower(opposite) })
    ["keep", _, word] => :learn(Lesson { kind, word: unicode.lower(word) })
    ["forget", _, word] => :forget(kind, unicode.lower(word))
    else => none
  }
}

// A quotation mark or a bracket may close after the stop.
fn ends_as_sentence(line: Str) -> Bool {
  line.char_list().last_where(c => c is not '"' | '”' | '\'' | '’' | ')')
    is some('.' | '!' | '?' | '…')
}

expect parse(" Swing  FORWARDS! ") == :move(:swing(:roles))
expect parse("time") == :move(:swing(:time))
expect parse("swing sidewys") == :which_way
expect parse("forwrds") == :unknown
expect parse("Splash!") == :move(:write("Splash!"))
expect parse(`"Help!"`) == :move(:write(`"Help!"`))
expect parse("Mia went home") == :move(:write("Mia went home"))
