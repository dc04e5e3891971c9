// The opposites that the writer has taught.

pub type Kind = noun | verb | adjective | adverb

// Each word turns into the other. With no opposite, the word stays as it is.
pub data Lesson { kind: Kind, word: Text, opposite: Text? = none }

pub fn Lesson.has(self, kind: Kind, word: Str) -> Bool {
  @kind == kind and (@word == word or @opposite == word)
}

pub fn Lesson.words(self) -> List<Text> {
  if @opposite is some(opposite) { [@word, opposite] } else { [@word] }
}

// As it would be typed.
pub fn Lesson.command(self) -> Text {
  opposite = @opposite else return "keep {@kind.name} {@word}"
  "teach {@kind.name} {@word} {opposite}"
}

pub type Change = learn(Lesson) | forget(Kind, Text)

// Lessons are kept oldest first, and only ever dropped whole.
pub fn after(lessons: [Lesson], change: Change) -> List<Lesson> {
  match change {
    :learn(new) => lessons.filter(lesson => not is_replaced(lesson, new)) + [new]
    :forget(kind, word) => lessons.filter(lesson => not lesson.has(kind, word))
  }
}

fn is_replaced(lesson: Lesson, new: Lesson) -> Bool {
  lesson.has(new.kind, new.word) or (new.opposite is some(word) and lesson.has(new.kind, word))
}
