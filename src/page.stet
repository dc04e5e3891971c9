// Sets a sentence's words and marks out on a line, with its spaces, its capital, and "a" or "an".
import ./story { Attachment }
import ./tokens
import ./verbs
import ./words

pub type Line { items: List<Item> = [] }

data Item { text: Text, mark: Attachment?, is_particle: Bool = false, keeps_case: Bool = false }

pub fn Line.new() -> Line { Line {} }

pub fn Line.add_word(edit self, text: Str) {
  // An opening quote or bracket may stand between an article and its word.
  if @items.find_last_where(item => item.mark is not :right) is some(at) and @is_article(at, text) {
    typed = @items[at].text
    model = if typed == "A" and tokens.is_shouted(text) { text } else { typed }
    @items[at].text = words.in_case_of(model, words.a_or_an(text))
  }

  @items.push(Item { text, mark: none })
}

// A name that the writer didn't put here, and didn't shout, stays quiet in a shouted sentence.
pub fn Line.add_name(edit self, name: Str, ending: Str) {
  @add_word("{name}{ending}")
  @items[@items.size - 1].keeps_case = not tokens.is_shouted(name)
}

// It's a letter in "an A in art", "Team A ate" and "a or b".
fn Line.is_article(self, at: Int, next: Str) -> Bool {
  text = @items[at].text
  if text is "an" | "An" | "AN" { return true }
  if text is not "a" | "A" { return false }
  follows_word = @items.get(at - 1) is some(before) and before.mark is none
  if text == "A" and follows_word and not tokens.is_shouted(next) { return false }
  key = next.lower_ascii()
  key is "inside" | "outside"
    or not (verbs.is_helper(key) or words.class(key) is :small_word | :preposition)
}

pub fn Line.add_particle(edit self, text: Str) {
  @items.push(Item { text, mark: none, is_particle: true })
}

pub fn Line.add_object_pronoun(edit self, text: Str) {
  is_inside_verb = @items.last() is some(last) and last.is_particle
  @items.insert(if is_inside_verb { @items.size - 1 } else { @items.size }, Item {
    text,
    mark: none,
  })
}

pub fn Line.add_mark(edit self, text: Str, attachment: Attachment) {
  @items.push(Item { text, mark: attachment })
}

// Speech such as "Stop!" can end a sentence by itself. Anything else needs at least a full stop.
pub fn Line.finish(edit self, ending: Str) {
  has_stop =
    @items.last_items(2) is [stop, close] and ends_with_stop(stop.text) and close.mark is not none
  if ending is not "" | "." { return @add_mark(ending, :left) }

  // Speech that's never closed has the sentence's own stop inside it.
  if not has_stop and not ends_with_stop(@last_text()) and @last_text() is not "," | ";" | ":" {
    @add_mark(".", :left)
  }
}

// The dot of "p.m." will do for one.
fn ends_with_stop(text: Str) -> Bool { text is "!" | "?" | "…" or text.ends_with(".") }

pub fn Line.last_text(self) -> Str {
  if @items.last() is some(item) { item.text } else { "" }
}

pub fn Line.size(self) -> Size { @items.size }

pub fn Line.text(self, is_shouted: Bool) -> Text { words.capitalize(@part(0, @size(), is_shouted)) }

// The words and marks between two sizes that the line has had.
pub fn Line.part(self, start: Size, end: Size, is_shouted: Bool) -> Text {
  var text = ""
  for at in start..end {
    item = @items[at]
    if @is_second_dot(at) { continue }
    if at > start and item.mark is not :left and @items[at - 1].mark is not :right {
      text.push(' ')
    }

    text.add(words.shouted_if(is_shouted and not item.keeps_case, item.text))
  }

  text
}

// The dot of "Sam B." does for the full stop of "(Mia pushed Sam B.)" too.
fn Line.is_second_dot(self, at: Int) -> Bool {
  @items[at].text == "."
    and @items.get(at + 1)?.text != "."
    and @items.get(at - 1) is some(word)
    and word.mark is none
    and word.text.ends_with(".")
}
