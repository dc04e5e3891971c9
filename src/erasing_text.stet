// Writes the nouns that an erase has recalled into a sentence, and leaves the rest as it was typed.
import ./page { Line }
import ./story { Sentence, Spot }
import ./tokens
import ./words

// This part of the told line has one of the nouns for the pronoun at that spot.
pub data Patch {
  spot: Spot,
  start: Size,
  end: Size,
  is_plural: Bool,  // of the whole phrase
}

// It's none if a verb has to change too, as in "he's", or when "they run" is about one person.
pub fn patched(sentence: Sentence, patches: [Patch], told: Line) -> Text? {
  typed = sentence.typed
  var text = "", done = 0
  for parts in patches.sorted_by(patch => patch.spot.start).chunks_by(patch => patch.spot.start) {
    [first, ..] = parts else panic("a chunk isn't empty")
    start = first.spot.start - sentence.origin.start
    end = first.spot.end - sentence.origin.start
    is_one_they = typed[start..end].equals_no_case_ascii("they") and not first.is_plural
    if is_one_they or has_ending(typed[end..]) { return none }
    nouns = told.part(first.start, parts[parts.size - 1].end, tokens.is_shouted(typed))
    is_first =
      not tokens.has_letter(typed[..start]) and tokens.starts_with_capital(typed[start..end])
    text.add(typed[done..start])
    text.add(if is_first { words.capitalize(nouns) } else { nouns })

    // The dot of "Sam B." does for a full stop.
    done = if nouns.ends_with(".") and typed[end..] == "." { end + 1 } else { end }
  }

  text + typed[done..]
}

fn has_ending(rest: Str) -> Bool { rest.char_list() is ['\'' | '’' | '‘', ..] }
