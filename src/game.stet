// The conversation with the writer: a line comes in, and whole lines go out.
part erasing_proofs, promises, replay

import ./commands { Command, Move }
import ./erasing {
  has_distinct_origins, has_same_parts, sentence_differs_only_in_nouns, is_without,
}
import ./lessons { Change, Kind, Lesson }
import ./refusals
import ./splitting { sentences_of }
import ./story { Clause, Erasure, Origin, Sentence, Story, Turns, Way }
import ./swing
import ./teller
import ./tokens { Typed }
import ./trip {
  Trip, afternoon, gap_of, is_carried_out, is_line_written, is_read, is_typed, is_written,
  turned_back, with_erasures_of,
}
import ./vocabulary { Taught, Vocabulary }
import ./wording { page }

pub type Game {
  trip: Trip,
  moves: List<Move> = [],          // those that haven't been undone, oldest first
  history: ProofOnly<List<Trip>>,  // the trip at the start, and as each of those moves left it
  pub readonly is_over: Bool = false,
}
  claim @history.size == @moves.size + 1 and is_new(@history[0]) and @history.last() == @trip
  claim @history[0].taught.lessons.is_empty() and @history[0].erased.is_empty()
  claim every at, trip in @history {
    every each in trip.erased {
      each.gap.move < each.move < at
        and @moves[each.move] is :erase(_)
        and gap_of(trip.erased, each.move) == each.gap
    }
  }
  claim every trip in @history { lessons.has_no_rivals(trip.taught.lessons) }
  claim every at, move in @moves { leads_to(@history[at], move, at, @history[at + 1]) }

  // It makes no difference when the writer teaches.
  claim every at, trip in @history { is_replay(@moves[..at], trip) }

pub fn Game.new() -> Game {
  claim is_new(result.trip) and result.moves.is_empty() and not result.is_over

  Game { trip: Trip.new(), history: proof_only([Trip.new()]) }
}

pub fn Game.reply(edit self, bytes: [u8]) -> List<Text> uses nothing {
  // Going home and leaving both end at the real afternoon.
  claim if command_in(bytes) is some(:move(:go_home) | :quit) {
    @trip.is_home() and @trip.story == afternoon(old @trip.story)
  }

  // The writer is shown the story as it now is.
  claim if command_in(bytes) is some(:move(:go_home | :swing(_)) | :show) {
    result.ends_with(page(@trip))
  }

  claim if command_in(bytes) is some(:move(:teach(change)))
      and not is_idle(old @trip, :teach(change)) {
    result.ends_with(page(@trip))
  }

  claim if command_in(bytes) is some(:move(:erase(some(number))))
      and 1 <= number <= (old @trip).story.sentences.size {
    is_erasing_shown(old @trip, number, @trip, result)
  }

  claim if command_in(bytes) is some(:undo) and (old @moves).size > 0 {
    result.ends_with(page(@trip))
  }

  // Undo gives back the trip as it was before the latest move that hasn't been undone.
  claim if command_in(bytes) is some(:undo) {
    @history == (old @history)[..max((old @history).size - 1, 1)]
  }

  // Any move can be undone, apart from one that's idle.
  claim if command_in(bytes) is some(:move(move)) {
    if is_idle(old @trip, move) {
      @history == old @history
    } else {
      leads_to(old @trip, move, (old @moves).size, @trip) and @history == old @history + [@trip]
    }
  }

  // No other line changes anything, and only quit ends the game.
  claim if command_in(bytes) is not some(:move(_) | :undo | :quit) { @history == old @history }
  claim @is_over == (old @is_over or command_in(bytes) is some(:quit))

  command = command_in(bytes) else return [wording.unreadable]
  match command {
    :move(move) => @make(move)
    :show => page(@trip)
    :list_lessons => wording.lesson_list(@trip.taught.lessons)
    :undo => @undo()
    :help => wording.help()
    :quit => @leave()
    :blank => []
    :which_way => [wording.which_way]
    :unknown => [wording.unknown_command]
  }
}

fn command_in(bytes: [u8]) -> Command? {
  line = try bytes.utf8()
  if line.char_list().any(c => c != '\t' and c.is_unsafe_to_print()) { return none }
  commands.parse(line)
}

// The writer comes home first, so as not to miss what became of the story.
pub fn Game.leave(edit self) -> List<Text> {
  claim @is_over and @trip.is_home() and @trip.story == afternoon(old @trip.story)

  @is_over = true
  (if @trip.is_home() { [] } else { @make(:go_home) }) + [wording.goodbye]
}

fn Game.make(edit self, move: Move) -> List<Text> {
  claim if move is :go_home | :swing(_) or (move is :teach(_) and not is_idle(old @trip, move)) {
    result.ends_with(page(@trip))
  }

  claim if move is :erase(some(number)) and 1 <= number <= (old @trip).story.sentences.size {
    is_erasing_shown(old @trip, number, @trip, result)
  }

  match move {
    :write(_) => {
      _ = @advance(move)
      [wording.sentence_count(@trip)]
    }
    :start_again => {
      _ = @advance(move)
      [wording.new_afternoon]
    }
    :go_home if @trip.is_home() => page(@trip)
    :go_home | :swing(_) => @advance(move)
    :erase(number) => @erase(number)
    :teach(:learn(lesson)) => @learn(lesson)
    :teach(:forget(kind, word)) => @forget(kind, word)
  }
}

// Plays a move that needs nothing else done. Returns the page of each world that it swings into.
fn Game.advance(edit self, move: Move) -> List<Text> {
  proved require move is not :erase(_) | :teach(_) and not is_idle(@trip, move)
  claim leads_to(old @trip, move, (old @moves).size, @trip) and @history == old @history + [@trip]
  claim if move is :go_home | :swing(_) { result.ends_with(page(@trip)) }

  var worlds = List<Text>()
  play(
    edit @trip,
    move,
    @moves.size,
    (trip, way) => worlds += [wording.announce(trip, way)] + page(trip),
  )

  // These moves swing at least once, and the last page that's added is of where they ended.
  prove if move is :go_home | :swing(_) { @trip != old @trip }
  prove @trip == old @trip or move is :write(_) | :start_again or worlds.ends_with(page(@trip))
  @moves.push(move)
  proof replay_goes_on(old @moves, move, old @trip, @trip)
  @history = proof_only(@history + [@trip])
  worlds
}

// The writer counts from 1, at the top of the story as it's shown.
fn Game.erase(edit self, number: Int?) -> List<Text> {
  claim if number is some(n) and 1 <= n <= (old @trip).story.sentences.size {
    leads_to(old @trip, :erase(number), (old @moves).size, @trip)
      and @history == old @history + [@trip]
      and is_erasing_shown(old @trip, n, @trip, result)
  } else {
    @history == old @history
  }

  if number is not some(n) or n < 1 or n > @trip.story.sentences.size {
    return [wording.no_sentence]
  }

  rubbed_out = teller.tell(@trip.story, @trip.taught)[n - 1]
  erasure = Erasure { move: @moves.size, gap: @trip.story.sentences[n - 1].origin }
  proof replay_has_distinct_origins(@moves, @trip)
  @trip.plan(erasure)
  proof planning_changes_nothing(@moves, erasure, old @trip, @trip)

  spec planned = @trip
  @trip.erase(erasure.move)
  proof erasing_removes_one(planned, erasure.move, n - 1, @trip)
  @moves.push(:erase(number))
  proof replay_goes_on(old @moves, :erase(number), planned, @trip)
  @history = proof_only(@history + [@trip])
  [wording.erased(rubbed_out)] + page(@trip)
}

fn Game.learn(edit self, lesson: Lesson) -> List<Text> {
  if not can_learn(@trip, lesson) { return [wording.cannot_learn] }
  @change_lessons(:learn(lesson))
  [wording.learned] + page(@trip)
}

fn can_learn(trip: Trip, lesson: Lesson) -> Bool {
  with Taught = trip.taught { refusals.can_learn(lesson) }
}

fn Game.forget(edit self, kind: Kind, word: Str) -> List<Text> {
  if not @trip.taught.lessons.any(lesson => lesson.has(kind, word)) { return [wording.no_lesson] }
  @change_lessons(:forget(kind, word))
  [wording.forgotten] + page(@trip)
}

fn Game.change_lessons(edit self, change: Change) {
  claim leads_to(old @trip, :teach(change), (old @moves).size, @trip)
  claim @history == old @history + [@trip]

  @moves.push(:teach(change))
  @trip = replay(lessons.after(@trip.taught.lessons, change), @trip.erased, @moves)
  proof replays_agree(@moves, old @trip, @trip)
  @history = proof_only(@history + [@trip])
}

// Playing the earlier moves again also takes back whatever the last one said about the characters.
fn Game.undo(edit self) -> List<Text> {
  claim @history == (old @history)[..max((old @history).size - 1, 1)]

  claim if (old @moves).size > 0 { result.ends_with(page(@trip)) }

  undone = @moves.pop() else return [wording.nothing_to_undo]
  @history = proof_only(@history[..@moves.size + 1])
  var taught = List<Lesson>()
  for at, move in @moves {
    invariant taught == @history[at].taught.lessons

    if move is :teach(change) { taught = lessons.after(taught, change) }
  }

  var erased = copy @trip.erased
  if undone is :erase(_) { _ = erased.pop() }
  @trip = replay(taught, erased, @moves)
  proof replays_agree(@moves, @trip, @history[@moves.size])
  [wording.undone] + page(@trip)
}

// Whether there's nothing for the move to do, and so nothing to undo.
spec fn is_idle(trip: Trip, move: Move) -> Bool {
  match move {
    :go_home => trip.story.world == Turns {}
    :teach(:forget(kind, word)) => not trip.taught.lessons.any(lesson => lesson.has(kind, word))
    :teach(:learn(lesson)) => not can_learn(trip, lesson)
    :erase(number) => not (number is some(n) and 1 <= n <= trip.story.sentences.size)
    :write(_) | :swing(_) | :start_again => false
  }
}

// What a move has to do. A change of lessons leaves the writer in the same world, and `is_replay`
// says what becomes of the story.
spec fn leads_to(before: Trip, move: Move, at: Int, after: Trip) -> Bool {
  match move {
    :teach(change) => after.taught.lessons == lessons.after(before.taught.lessons, change)
      and after.erased == before.erased
      and after.path == before.path
    :erase(number) => number is some(n)
      and is_erased(before.story, n - 1, after.story)
      and after.erased.last() is some(last)
      and last.move == at
      and last.gap == before.story.sentences[n - 1].origin
      and after.erased == before.erased + [last]
      and after.taught == before.taught
      and after.path == before.path
    // No earlier erase touches a new line.
    :write(line) => is_played(before, move, at, after)
      and is_written(sentences_of(line, before.taught), at, before.story, after.story)
    :swing(_) | :go_home | :start_again => is_played(before, move, at, after)
  }
}

// The sentence at this place is gone, here and at home. The others keep their order, their words as
// typed, the world that they were written in, and who did what in them.
spec fn is_erased(before: Story, at: Int, after: Story) -> Bool {
  at_home = if before.world.time { before.sentences.size - 1 - at } else { at }
  is_without(before, at, after) and is_without(afternoon(before), at_home, afternoon(after))
}

spec fn is_erasing_shown(before: Trip, number: Int, after: Trip, reply: [Text]) -> Bool {
  teller.tell(before.story, before.taught).get(number - 1) is some(line)
    and reply.first() == "Erased: {line}"
    and reply[1..] == page(after)
}
