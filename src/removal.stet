// Takes erased sentences out of a story. The rest aren't read again, so nobody changes parts.
import ./recast
import ./story { Origin, Sentence, Story }

// Takes out every sentence that has any of these bytes.
pub fn without(take story: Story, gap: Origin) -> Story {
  claim result.world == (old story).world

  var erased = List<Sentence>()
  while story.sentences.find_where(each => each.origin.meets(gap)) is some(at) {
    erased.push(story.sentences.remove(at))
  }

  recast.forget(edit story.cast, erased, story.sentences)
  story
}
