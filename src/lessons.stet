// The opposites that the writer has taught.

pub type Kind = noun | verb | adjective | adverb

// Each word turns into the other. With no opposite, the word stays as it is.
pub data Lesson { kind: Kind, word: Text, opposite: Text? = none }

pub fn Lesson.has(self, kind: Kind, word: Str) -> Bool {
  @kind == kind and (@word == word or @opposite == word)
}

pub fn Lesson.words(self) -> List<Text> {
  if @opposite is some(opposite) { [@word, opposite] } else { [@word] }
}

// As it would be typed.
pub fn Lesson.command(self) -> Text {
  opposite = @opposite else return "keep {@kind.name} {@word}"
  "teach {@kind.name} {@word} {opposite}"
}

pub type Change = learn(Lesson) | forget(Kind, Text)

// Lessons are kept oldest first, and only ever dropped whole.
pub fn after(lessons: [Lesson], change: Change) -> List<Lesson> {
  claim if has_no_rivals(lessons) { has_no_rivals(result) }

  // The new lesson is in force, or the forgotten word has none.
  claim match change {
    :learn(new) => result.last() == new
    :forget(kind, word) => every lesson in result { not is_about(lesson, kind, word) }
  }

  // No lesson is lost unless the change names one of its words, and none is made up.
  claim every lesson in lessons {
    result.has(lesson) or match change {
      :learn(new) => are_rivals(lesson, new)
      :forget(kind, word) => is_about(lesson, kind, word)
    }
  }

  claim every lesson in result { lessons.has(lesson) or change == :learn(lesson) }

  match change {
    :learn(new) => lessons.filter(lesson => not is_replaced(lesson, new)) + [new]
    :forget(kind, word) => lessons.filter(lesson => not lesson.has(kind, word))
  }
}

fn is_replaced(lesson: Lesson, new: Lesson) -> Bool {
  lesson.has(new.kind, new.word) or (new.opposite is some(word) and lesson.has(new.kind, word))
}

// A word has at most one lesson of each kind.
pub spec fn has_no_rivals(lessons: [Lesson]) -> Bool {
  every at, lesson in lessons {
    every earlier in 0..at { not are_rivals(lessons[earlier], lesson) }
  }
}

spec fn are_rivals(a: Lesson, b: Lesson) -> Bool {
  is_about(a, b.kind, b.word) or (b.opposite is some(word) and is_about(a, b.kind, word))
}

spec fn is_about(lesson: Lesson, kind: Kind, word: Str) -> Bool {
  lesson.kind == kind and (lesson.word == word or lesson.opposite == word)
}
