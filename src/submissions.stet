// What clients send to be put in a post.
import format
import json { Json }
import ./forms { AlternativeForm }
import ./legible { is_legible, is_missing_mark }
import ./parts { Content, Version, Words }
import ./stretches { Stretch }

// A part as its author sends it.
pub data NewPart is Json { content: format.Flat<Content>, essential: Bool = true }
  where if content.value is :text(writing) { is_legible(writing.text) } else { true },
    "has nothing in it to read"

pub type NewParts = List<NewPart> where 1 <= it.size <= 20, "must have 1 to 20 parts"

// A blank description would close a gap and tell the reader nothing, and so would a gap's own mark.
pub type NewWords = Words
  where is_legible(it), "has nothing in it to read",
    not is_missing_mark(it), "can't say only [missing]"

// An alternative as a helper sends it. `version` is that of the post as they looked at it. With no
// stretch, it's for the whole part.
pub data NewAlternative is Json {
  version: Version,
  form: AlternativeForm,
  text: NewWords,
  stretch: Stretch?,
}

// One cue of a subtitle file.
pub data NewCue { stretch: Stretch, text: NewWords }

// A subtitle file's cues, in its order. It's complete if its helper says that nothing outside them
// needs words.
pub data NewBatch { version: Version, form: AlternativeForm, is_complete: Bool, cues: List<NewCue> }
