// Plays whole games against a plain model, which is written from the spec and shares no code with
// the program.
import ./game { Game }
import ./helpers { shown }

table Actor | name: Str  | as_doer: Str | as_receiver: Str {
  mia       | "Mia"      | "she"        | "her"
  tom       | "Tom"      | "he"         | "him"
  dogs      | "the dogs" | "they"       | "them"
  owl       | "owl"      | ""           | ""  // It's old or young, and always spelled out.
  me        | ""         | "I"          | "me"
}

table Action | one: Str       | many: Str    | opposite_one: Str | opposite_many: Str {
  push       | "pushes"       | "push"       | "pulls"           | "pull"
  threw      | "threw"        | "threw"      | "caught"          | "caught"
  like       | "doesn't love" | "don't love" | "doesn't hate"    | "don't hate"
  glomp      | "glomped"      | "glomped"    | "glomped"         | "glomped"
}

data Event { doer: Actor, action: Action, receiver: Actor, is_opposite: Bool = false }

type Swing = forwards | sideways | backwards
type Step = write(Actor, Action, Actor, with_pronouns: Bool) | swing(Swing) | home

type Model { events: List<Event> = [], swings: List<Swing> = [], is_owl_old: Bool = true }

fn Model.turn(edit self, swing: Swing) {
  match swing {
    :forwards => for edit event in @events { swap(edit event.doer, edit event.receiver) }
    :backwards => @events.reverse()
    :sideways => {
      for edit event in @events { event.is_opposite = not event.is_opposite }
      @is_owl_old = not @is_owl_old
    }
  }
}

fn has_part(events: [Event], actor: Actor) -> Bool {
  events.any(event => event.doer == actor or event.receiver == actor)
}

// A pronoun is only ever for someone from the sentence before.
fn Model.mention(self, at: Int, actor: Actor, pronoun: Str, wants_pronoun: Bool) -> Text {
  if actor is :owl {
    article = if has_part(@events[..at], :owl) { "the" } else if @is_owl_old { "an" } else { "a" }
    return "{article} {if @is_owl_old { "old" } else { "young" }} owl"
  }

  is_fresh = has_part(@events[..at].last_items(1), actor)
  if actor is :me or (wants_pronoun and is_fresh) { pronoun } else { actor.name }
}

fn Model.sentence(self, at: Int, doer_pronoun: Bool, receiver_pronoun: Bool) -> Text {
  event = @events[at]
  verb = match (event.doer is :dogs | :me, event.is_opposite) {
    (false, false) => event.action.one
    (true, false) => event.action.many
    (false, true) => event.action.opposite_one
    (true, true) => event.action.opposite_many
  }

  doer = @mention(at, event.doer, event.doer.as_doer, doer_pronoun)
  receiver = @mention(at, event.receiver, event.receiver.as_receiver, receiver_pronoun)
  "{doer[..1].upper_ascii()}{doer[1..]} {verb} {receiver}."
}

test "a game agrees with the model after every step" (steps: List<Step>) {
  var session = Game.new(), model = Model {}, has_pronouns = false
  for step in steps {
    match step {
      :write(doer, action, receiver, with_pronouns) => {
        if doer == receiver { continue }
        model.events.push(Event { doer, action, receiver })
        has_pronouns = has_pronouns or with_pronouns
        _ = session.reply(model.sentence(model.events.size - 1, with_pronouns, with_pronouns))
      }
      :swing(swing) => {
        model.swings.push(swing)
        model.turn(swing)
        _ = session.reply(swing.name)
      }
      :home => {
        while model.swings.pop() is some(swing) { model.turn(swing) }
        _ = session.reply("home")
      }
    }

    lines = shown(edit session)
    expect lines.size == model.events.size
    for at, line in lines {
      // The program may choose between a name and a pronoun, but only if the writer uses pronouns.
      choices = [
        (false, false),
        (has_pronouns, false),
        (false, has_pronouns),
        (has_pronouns, has_pronouns),
      ]
      expect choices.map(((doer, receiver)) => model.sentence(at, doer, receiver)).has(line)
    }
  }
}
