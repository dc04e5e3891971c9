// Plays whole games against a plain model, which is written from the spec and shares no code with
// the program.
import ./game { Game }

table Actor | name: Str  | as_doer: Str | as_receiver: Str {
  mia       | "Mia"      | "she"        | "her"
  tom       | "Tom"      | "he"         | "him"
  dogs      | "the dogs" | "they"       | "them"
  owl       | "owl"      | ""           | ""  // It's old or young, and always spelled out.
  me        | ""         | "I"          | "me"
}

table Verb | third_person: Str | past: Str {
  push     | "pushes"          | "pushed"
  pull     | "pulls"           | "pulled"
  throw    | "throws"          | "threw"
  catch    | "catches"         | "caught"
  snag     | "snags"           | "snagged"
  love     | "loves"           | "loved"
  hate     | "hates"           | "hated"
  glomp    | "glomps"          | "glomped"
}

table Action | verb: Verb | usual_opposite: Verb {
  push       | :push      | :pull
  threw      | :throw     | :catch
  like       | :love      | :hate
  glomp      | :glomp     | :glomp
}

fn Action.spelled(self, verb: Verb, is_many: Bool) -> Text {
  match self {
    :push => if is_many { verb.name } else { verb.third_person }
    :like => "{if is_many { "don't" } else { "doesn't" }} {verb.name}"
    :threw | :glomp => verb.past
  }
}

data Event {
  doer: Actor,
  action: Action,
  receiver: Actor,
  is_opposite: Bool = false,
  is_from_elsewhere: Bool,
}

type Swing = forwards | sideways | backwards

type Number = Int where 0 <= it <= 6

type Step =
  | write(Actor, Action, Actor, with_pronouns: Bool)
  | erase(Number)
  | swing(Swing)
  | home
  | undo
  | new
  | teach(Verb, Verb)
  | keep(Verb)
  | forget(Verb)

type Model {
  events: List<Event> = [],
  swings: List<Swing> = [],  // all that were taken since the last `home`, even those that cancel
  is_owl_old: Bool = true,
  has_pronouns: Bool = false,
  has_erased: Bool = false,
  lessons: List<(Verb, Verb)> = [],  // a verb that's kept is paired with itself
}

fn Model.forget(edit self, verb: Verb) {
  @lessons.retain(((one, other)) => one != verb and other != verb)
}

fn Model.opposite(self, action: Action) -> Verb {
  for (one, other) in @lessons {
    if one == action.verb { return other }
    if other == action.verb { return one }
  }

  action.usual_opposite
}

fn Model.is_turned(self, swing: Swing) -> Bool { @swings.count(each => each == swing) % 2 == 1 }

fn Model.is_home(self) -> Bool { not Swing.all.any(swing => @is_turned(swing)) }

fn Model.turn(edit self, swing: Swing) {
  match swing {
    :forwards => for edit event in @events { swap(edit event.doer, edit event.receiver) }
    :backwards => @events.reverse()
    :sideways => {
      for edit event in @events { event.is_opposite = not event.is_opposite }
      @is_owl_old = not @is_owl_old
    }
  }
}

fn has_part(events: [Event], actor: Actor) -> Bool {
  events.any(event => event.doer == actor or event.receiver == actor)
}

// A pronoun is only ever for someone from the sentence before. After an erase it may be for someone
// further back, but never for someone who hasn't been met.
fn Model.mention(self, at: Int, actor: Actor, pronoun: Str, wants_pronoun: Bool) -> Text {
  if actor is :owl {
    article = if has_part(@events[..at], :owl) { "the" } else if @is_owl_old { "an" } else { "a" }
    return "{article} {if @is_owl_old { "old" } else { "young" }} owl"
  }

  is_fresh = has_part(@events[..at].last_items(if @has_erased { at } else { 1 }), actor)
  if actor is :me or (wants_pronoun and is_fresh) { pronoun } else { actor.name }
}

fn Model.sentence(self, at: Int, doer_pronoun: Bool, receiver_pronoun: Bool) -> Text {
  event = @events[at]
  verb = event.action.spelled(
    if event.is_opposite { @opposite(event.action) } else { event.action.verb },
    is_many: event.doer is :dogs | :me,
  )
  doer = @mention(at, event.doer, event.doer.as_doer, doer_pronoun)
  receiver = @mention(at, event.receiver, event.receiver.as_receiver, receiver_pronoun)
  "{doer[..1].upper_ascii()}{doer[1..]} {verb} {receiver}."
}

// The swings that are still in force, each at the place where it was last taken.
fn Model.heading(self) -> Text {
  if @events.is_empty() { return "There's no story yet. Type a sentence to begin one." }
  if @is_home() { return "The real afternoon:" }
  in_force = Swing.all
    .filter(swing => @is_turned(swing))
    .sorted_by(swing => @swings.find_last_where(each => each == swing) else 0)
  "Inside out ({in_force.map(swing => swing.name).join(", ")}):"
}

fn expect_page(model: Model, page: [Text]) {
  has_stars = model.is_home() and model.events.any(event => event.is_from_elsewhere)
  footing: List<Text> = if has_stars {
    ["(* came back with you from over the bar)", ""]
  } else {
    [""]
  }

  expect page.size == 1 + model.events.size + footing.size
  expect page[0] == model.heading() and page.ends_with(footing)

  // The program may choose between a name and a pronoun, but only if the writer uses pronouns.
  may = model.has_pronouns
  choices = [(false, false), (may, false), (false, may), (may, may)]
  for at, event in model.events {
    margin = if model.is_home() and event.is_from_elsewhere { "  * " } else { "    " }
    expect choices
      .map(((doer, receiver)) => margin + model.sentence(at, doer, receiver))
      .has(page[at + 1])
  }
}

// The model undoes by keeping whole copies, each with the very page that was shown for it.
data Saved { model: Model, page: List<Text> }

fn play_both(steps: [Step]) {
  var session = Game.new(), model = Model {}, saved = List<Saved>()
  for step in steps {
    before = Saved { model, page: session.reply("story") }
    match step {
      :write(doer, action, receiver, with_pronouns) => {
        if doer == receiver { continue }
        saved.push(before)
        model.events.push(Event { doer, action, receiver, is_from_elsewhere: not model.is_home() })
        model.has_pronouns = model.has_pronouns or with_pronouns

        // The writer's own pronouns only ever look back one sentence.
        writer = Model { ..model, has_erased: false }
        _ = session.reply(writer.sentence(model.events.size - 1, with_pronouns, with_pronouns))
      }
      :erase(number) => {
        // The model can't say what becomes of a "the" that has lost its "a". src/erasing.tests has
        // those.
        if has_part(model.events, :owl) { continue }
        reply = session.reply("erase {number}")
        if 1 <= number <= model.events.size {
          saved.push(before)
          expect reply[0] == "Erased: {before.page[number][4..]}"
          model.has_erased = true
          model.events.remove(number - 1)
          expect_page(model, reply[1..])
        } else {
          expect reply == ["There's no sentence with that number."]
        }
      }
      :swing(swing) => {
        saved.push(before)
        model.swings.push(swing)
        model.turn(swing)
        expect_page(model, session.reply(swing.name)[1..])
      }
      :home => {
        if not model.is_home() { saved.push(before) }
        while model.swings.pop() is some(swing) { model.turn(swing) }
        expect session.reply("home").ends_with(session.reply("story"))
      }
      :new => {
        saved.push(before)
        model = Model { lessons: model.lessons }
        _ = session.reply("new")
      }
      :teach(one, other) => {
        reply = session.reply("teach verb {one.name} {other.name}")
        if one == other { continue }
        saved.push(before)
        for verb in [one, other] { model.forget(verb) }
        model.lessons.push((one, other))
        expect_page(model, reply[1..])
      }
      :keep(verb) => {
        saved.push(before)
        model.forget(verb)
        model.lessons.push((verb, verb))
        expect_page(model, session.reply("keep verb {verb.name}")[1..])
      }
      :forget(verb) => {
        model.forget(verb)
        if model.lessons != before.model.lessons { saved.push(before) }
        _ = session.reply("forget verb {verb.name}")
      }
      :undo => if saved.pop() is some(earlier) {
        model = earlier.model
        expect session.reply("undo") == ["Undone."] + earlier.page
      } else {
        expect session.reply("undo") == ["There's nothing to undo."]
      }
    }

    expect_page(model, session.reply("story"))
  }
}

// With undo and new as often as the rest, a drawn story seldom grows long, so this leaves them out.
test "a game agrees with the model after every step" (steps: List<Step>) {
  play_both(steps.filter(step => step is not :undo | :new))
}

test "so does a game with no lessons, whose story grows longer" (steps: List<Step>) {
  play_both(steps.filter(step => step is :write(_, _, _, _) | :swing(_) | :home))
}

test "so does a game with undo and new in it" (steps: List<Step>) { play_both(steps) }

test "so does a game in which anything can be erased" (steps: List<Step>) {
  play_both(steps.filter_map(step => match step {
    :write(:owl, _, _, _) | :write(_, _, :owl, _) | :new => none
    else => some(step)
  }))
}

test "a long game can be undone all the way to its start" (steps: List<Step>) {
  moves = steps.filter(step => step is not :undo)
  play_both(moves + List.filled(moves.size + 1, Step.undo))
}
