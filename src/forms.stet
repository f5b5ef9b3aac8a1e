// The forms in which a post can reach a reader.
import json { Json }

// Written text isn't listed, because every reader accepts it, by sight, speech or braille. `video`
// is the moving picture alone, and `audio` is any sound, including a video's.
pub type Form = image | video | audio | description | transcript | caption
pub Form is Json

// The forms that one reader accepts.
pub type Forms = List<Form>

// Drops repeats and fixes the order, so that readers who accept the same forms have equal lists.
pub fn normalized(forms: [Form]) -> Forms {
  claim every form: Form { result.has(form) == forms.has(form) }

  Form.all.filter(form => forms.has(form))
}

expect normalized([:caption, :image, :caption]) == [:image, :caption]

pub fn in_both(these: [Form], those: [Form]) -> Forms {
  claim every form: Form { result.has(form) == (these.has(form) and those.has(form)) }

  these.filter(form => those.has(form))
}

// One side of a recording. A reader gets it as it is if they accept its form, and otherwise needs
// alternatives to it.
pub table Track | form: Form {
  image         | :image
  video         | :video
  audio         | :audio
}

pub Track is Json

// The forms that a helper can add.
pub table AlternativeForm | form: Form {
  description             | :description
  transcript              | :transcript
  caption                 | :caption
}

pub AlternativeForm is Json

// The claims about availability use these two tables, so they wouldn't notice a slip in one.
expect Track.all.all(track => track.form.name == track.name)
expect AlternativeForm.all.all(alternative => alternative.form.name == alternative.name)
