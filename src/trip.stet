// A story on its way through the turned worlds, and the way back home.
import ./erasing
import ./reader
import ./splitting
import ./story { Erasure, Origin, Sentence, Story, Turns, Way }
import ./swing
import ./tokens { Typed, are_in_order }
import ./vocabulary { Taught, Vocabulary }

pub type Trip {
  pub readonly taught: Vocabulary,     // every sentence is read with the same lessons
  pub readonly erased: List<Erasure>,  // oldest first, with those whose moves are still to come
  pub readonly story: Story = Story {},
  pub readonly path: List<Way> = [],  // the swings that haven't been turned back, oldest first
}
  claim every way: Way {
    @path.count(each => each == way) == if @story.world.has(way) { 1 } else { 0 }
  }

pub fn Trip.new(
  take taught: Vocabulary = Vocabulary.of([]),
  take erased: List<Erasure> = [],
) -> Trip {
  Trip { taught, erased }
}

pub fn Trip.is_home(self) -> Bool {
  claim result == (@story.world == Turns {})
  claim if result { @story == afternoon(@story) }

  @path.is_empty()
}

pub fn Trip.swing(edit self, way: Way) {
  claim @story == swing.over(old @story, way)

  // Swinging never changes what is waiting at home.
  claim afternoon(@story) == afternoon(old @story)

  proof swinging_keeps_the_afternoon(@story, way)
  if @story.world.has(way) { @path.retain(each => each != way) } else { @path.push(way) }
  @story = swing.over(@story, way)
}

// Turns back the latest swing, and returns its way. Returns none at home.
pub fn Trip.swing_back(edit self) -> Way? {
  claim result == (old @path).last()
  claim afternoon(@story) == afternoon(old @story)
  claim if result is none { @story == afternoon(old @story) } else { @path.size < (old @path).size }

  way = try @path.last()
  @swing(way)
  way
}

// The erasure is carried out when its move is played.
pub fn Trip.plan(edit self, erasure: Erasure) {
  claim @erased == (old @erased) + [erasure] and self == with_erasures_of(old self, self)

  @erased.push(erasure)
}

pub spec fn with_erasures_of(trip: Trip, other: Trip) -> Trip {
  Trip { ..trip, erased: other.erased }
}

// Takes out the words that were erased in this move.
pub fn Trip.erase(edit self, move: Size) {
  claim is_carried_out(move, old self, self) and @path == old @path

  if @erased.first_where(each => each.move == move)?.gap is some(gap) {
    @story = erasing.without(replace(edit @story, Story {}), gap, @taught)
  }
}

pub spec fn is_carried_out(move: Int, before: Trip, after: Trip) -> Bool {
  gap = gap_of(before.erased, move) else return after.story == before.story
  erasing.is_removal(before.story, gap, after.story)
    and removed(before.story, gap, before.taught) == after.story
}

pub spec fn gap_of(erased: [Erasure], move: Int) -> Origin? {
  erased.first_where(each => each.move == move)?.gap
}

// It's optional so that claims needn't show that the removal returns.
fn removed(story: Story, gap: Origin, taught: Vocabulary) -> Story? {
  erasing.without(story, gap, taught)
}

// Adds each sentence of the line that was typed in this move.
pub fn Trip.write_line(edit self, line: Str, move: Size) {
  claim is_line_written(line, move, old self, self) and @path == old @path
  claim if @erased.all(each => each.gap.move != move) {
    is_written(splitting.sentences_of(line, @taught), move, old @story, @story)
  }

  sentences = splitting.sentences_cut(line, move, @erased, @taught)
  @story = with_sentences(replace(edit @story, Story {}), sentences, move, @taught)
}

pub spec fn is_line_written(line: Str, move: Size, before: Trip, after: Trip) -> Bool {
  any parts: List<Typed> {
    splitting.is_cut(line, move, before.erased, before.taught, parts)
      and is_read(parts, move, before.taught, before.story, after.story)
  }
}

pub spec fn is_read(
  typed: [Typed],
  move: Size,
  taught: Vocabulary,
  before: Story,
  after: Story,
) -> Bool {
  are_in_order(typed)
    and is_written(typed, move, before, after)
    and lengthened(before, typed, move, taught) == after
}

// It's optional so that claims needn't show that the reader returns.
fn lengthened(story: Story, typed: [Typed], move: Size, taught: Vocabulary) -> Story? {
  with_sentences(story, typed, move, taught)
}

fn with_sentences(take story: Story, sentences: [Typed], move: Size, taught: Vocabulary) -> Story {
  claim is_written(sentences, move, old story, result)

  for at, typed in sentences {
    invariant is_written(sentences[..at], move, old story, story)

    write(edit story, typed, move, taught)
  }

  story
}

// The sentences are at the end of the story, in the order typed, and the rest are as they were. At
// home each is turned back through every swing. They're last there too, unless time was reversed,
// when they're first, with the newest in front.
pub spec fn is_written(typed: [Typed], move: Int, before: Story, after: Story) -> Bool {
  count = before.sentences.size
  home = afternoon(after).sentences
  after.world == before.world
    and after.sentences.size == count + typed.size
    and after.sentences[..count] == before.sentences
    and home.size == count + typed.size
    and (if before.world.time { home[typed.size..] } else { home[..count] })
      == afternoon(before).sentences
    and every at, each in typed {
      added = after.sentences[count + at]
      is_typed(each, move, added)
        and home[if before.world.time { typed.size - 1 - at } else { count + at }]
          == carried(added, before.world)
    }
}

// It has just been typed, in this world, and knows where.
pub spec fn is_typed(typed: Typed, move: Int, sentence: Sentence) -> Bool {
  sentence.typed == typed.text
    and sentence.turns == Turns {}
    and not sentence.is_reworded
    and sentence.origin.move == move
    and sentence.origin.start == typed.start
    and sentence.origin.end == typed.end
}

// Reads a sentence, and adds it at the end of the story as it is now.
fn write(edit story: Story, typed: Typed, move: Size, taught: Vocabulary) {
  // Reading it doesn't disturb what has been written, here or at home.
  claim story.world == old story.world and story.sentences.size == (old story.sentences).size + 1
  claim story.sentences[..(old story.sentences).size] == old story.sentences
  claim story.sentences.last() is some(added) and is_typed(typed, move, added)
  claim story.sentences.last() is some(added) and is_carried_home(added, old story, story)

  sentence = with Taught = taught { reader.read(typed, story.sentences, edit story.cast) }
  origin = Origin { move, start: typed.start, end: typed.end }
  add(edit story, Sentence { ..sentence, origin })
}

fn add(edit story: Story, take sentence: Sentence) {
  claim story.sentences == (old story.sentences) + [old sentence]
  claim is_carried_home(old sentence, old story, story)

  story.sentences.push(sentence)
}

// At home, it's turned back through each swing. It's last there, or first if time was reversed.
spec fn is_carried_home(added: Sentence, before: Story, after: Story) -> Bool {
  afternoon(after).sentences
    == if before.world.time {
      [carried(added, before.world)] + afternoon(before).sentences
    } else {
      afternoon(before).sentences + [carried(added, before.world)]
    }
}

// The story as it would be at home.
pub spec fn afternoon(story: Story) -> Story {
  claim result.world == Turns {} and result.sentences.size == story.sentences.size

  turned_back(turned_back(turned_back(story, :roles), :opposites), :time)
}

// The story with this way the right side out, as it may be already.
pub spec fn turned_back(story: Story, way: Way) -> Story {
  if story.world.has(way) { swing.over(story, way) } else { story }
}

// A sentence that was written in this world, as it would be at home.
spec fn carried(sentence: Sentence, world: Turns) -> Sentence {
  carry(carry(carry(sentence, world, :roles), world, :opposites), world, :time)
}

spec fn carry(sentence: Sentence, world: Turns, way: Way) -> Sentence {
  if world.has(way) { swing.turn_sentence(sentence, way) } else { sentence }
}

// There's only one story in each world for an afternoon, whichever swings led there.
pub proof fn afternoon_and_world_settle_the_story(a: Story, b: Story) {
  require afternoon(a) == afternoon(b) and a.world == b.world
  claim a == b

  // From home outward, the two are the same before each turning back if they are after it.
  turning_back_loses_nothing(
    turned_back(turned_back(a, :roles), :opposites),
    turned_back(turned_back(b, :roles), :opposites),
    :time,
  )
  turning_back_loses_nothing(turned_back(a, :roles), turned_back(b, :roles), :opposites)
  turning_back_loses_nothing(a, b, :roles)
}

proof fn turning_back_loses_nothing(a: Story, b: Story, way: Way) {
  require turned_back(a, way) == turned_back(b, way) and a.world == b.world
  claim a == b

  // Swinging again gives each of them back.
  swing.twice_restores(a, way)
  swing.twice_restores(b, way)
}

pub proof fn swinging_keeps_the_afternoon(story: Story, way: Way) {
  claim afternoon(swing.over(story, way)) == afternoon(story)

  // The swing moves out past each turning back in turn, until it meets its own and they cancel.
  turning_back_after_swing(story, way, :roles)
  turning_back_after_swing(turned_back(story, :roles), way, :opposites)
  turning_back_after_swing(turned_back(turned_back(story, :roles), :opposites), way, :time)
}

proof fn turning_back_after_swing(story: Story, swung: Way, back: Way) {
  claim turned_back(swing.over(story, swung), back)
    == if swung == back {
      turned_back(story, back)
    } else {
      swing.over(turned_back(story, back), swung)
    }

  swing.twice_restores(story, swung)
  swing.swings_commute(story, swung, back)
}
