// Sets a sentence's words and marks out on a line, with its spaces, its capital, and "a" or "an".
import ./story { Attachment }
import ./words

pub type Line { items: List<Item> = [] }

data Item { text: Text, mark: Attachment?, is_particle: Bool = false }

pub fn Line.new() -> Line { Line {} }

pub fn Line.add_word(edit self, text: Str) {
  is_letter = @items.get(@items.size - 2)?.text is some("an" | "the")  // as in "an A in art"
  if not is_letter
      and edit @items.last() is some(previous)
      and previous.text is "a" | "an" | "A" | "An" {
    article = words.a_or_an(text)
    previous.text = if previous.text.starts_with("A") { words.capitalize(article) } else { article }
  }

  @items.push(Item { text, mark: none })
}

pub fn Line.add_particle(edit self, text: Str) {
  @items.push(Item { text, mark: none, is_particle: true })
}

pub fn Line.add_object_pronoun(edit self, text: Str) {
  is_inside_verb = @items.last() is some(last) and last.is_particle
  @items.insert(if is_inside_verb { @items.size - 1 } else { @items.size }, Item {
    text,
    mark: none,
  })
}

pub fn Line.add_mark(edit self, text: Str, attachment: Attachment) {
  @items.push(Item { text, mark: attachment })
}

// Speech such as "Stop!" can end a sentence by itself. Anything else needs at least a full stop.
pub fn Line.finish(edit self, ending: Str) {
  has_stop =
    @items.last_items(2) is [stop, close] and ends_with_stop(stop.text) and close.mark is not none
  if ending is not "" | "." { return @add_mark(ending, :left) }

  // Speech that's never closed has the sentence's own stop inside it.
  if not has_stop and not ends_with_stop(@last_text()) and @last_text() is not "," | ";" | ":" {
    @add_mark(".", :left)
  }
}

// The dot of "p.m." will do for one.
fn ends_with_stop(text: Str) -> Bool { text is "!" | "?" | "…" or text.ends_with(".") }

pub fn Line.last_text(self) -> Str {
  if @items.last() is some(item) { item.text } else { "" }
}

pub fn Line.text(self) -> Text {
  var text = ""
  for at, item in @items {
    if at > 0 and item.mark is not :left and @items[at - 1].mark is not :right { text.push(' ') }
    text.add(item.text)
  }

  words.capitalize(text)
}
