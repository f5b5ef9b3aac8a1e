// One part of a post, and how much of it reaches a reader.
import error
import json { Json }
import unicode
import server/store
import ./forms { AlternativeForm, Form, Track }
import ./stretches { Length, Stretch }

pub type Words = Text
  where it.size <= 10_000 and not unicode.trim(it).is_empty(), "must have 1 to 10,000 bytes of text"

// A post's version goes up each time that a part, an alternative or a correction is put in it.
pub type Version = Int where it >= 1

pub data Writing { text: Words }
pub data Picture { file: Text }
pub data Clip { file: Text, duration_ms: Length }

pub type Content = text(Writing) | image(Picture) | audio(Clip) | video(Clip) | silent_video(Clip)
pub Content is Json { tag = :member("kind") }

pub fn Content.kind(self) -> Text {
  match self {
    :text(_) => "text"
    :image(_) => "image"
    :audio(_) => "audio"
    :video(_) => "video"
    :silent_video(_) => "silent_video"
  }
}

pub fn Content.file(self) -> Text? {
  match self {
    :text(_) => none
    :image(picture) => picture.file
    :audio(clip) | :video(clip) | :silent_video(clip) => clip.file
  }
}

// A video that was listed as an image would be called available to someone who can't hear it.
pub fn Content.suits(self, media_type: Str) -> Bool {
  family = media_type.cut('/').0.lower_ascii()
  match self {
    :text(_) => false
    :image(_) => family == "image"
    :audio(_) => family == "audio"
    :video(_) | :silent_video(_) => family == "video"
  }
}

// A video's picture and its sound are covered separately, so captions don't describe it.
pub fn Content.tracks(self) -> List<Track> {
  claim every track: Track { result.has(track) == has_track(self, track) }

  match self {
    :text(_) => []
    :image(_) => [:image]
    :audio(_) => [:audio]
    :video(_) => [:video, :audio]
    :silent_video(_) => [:video]
  }
}

// Returns the track that an alternative stands in for, or none if it doesn't suit this content.
pub table track_for(content: Content, form: AlternativeForm) -> Track? {
  :audio(_)                     | _                       => :audio
  :video(_)                     | :transcript or :caption => :audio
  :video(_) or :silent_video(_) | :description            => :video
  :image(_)                     | :description            => :image
  _                             | _                       => none
}

pub fn Content.duration_ms(self) -> Length? {
  match self {
    :audio(clip) | :video(clip) | :silent_video(clip) => clip.duration_ms
    :text(_) | :image(_) => none
  }
}

// Returns the track that subtitles in this form stand in for, and its length.
pub fn Content.to_subtitle(self, form: AlternativeForm) -> (Track, Length) {
  if track_for(self, form) is some(track) and @duration_ms() is some(length) {
    return (track, length)
  }

  fail error.bad_request("Subtitles are for a clip that suits their form.", code: "unsuited_form")
}

// What has no duration counts as one instant, so it's covered either wholly or not at all.
pub fn Content.length(self) -> Length { @duration_ms() else 1 }

// That instant means nothing to a client, so only a clip's stretches are sent.
pub fn Content.if_timed(self, stretch: Stretch) -> Stretch? { @duration_ms().map(_ => stretch) }

// ## Alternatives
// An alternative's id is the version of its post in which it got its present words, so a correction
// gives it a new one. Three things follow from the id:
// - Its age. A reader who was shown version n had only the alternatives with ids up to n. A part
//   lists its alternatives by id, so the oldest come first.
// - Whether it's stale, which it is if it's no newer than its part's content. The others are
//   current.
// - Its place. Readers get alternatives in order of start, and then of place.
//
// A correction changes an alternative's age, but not the other two. So it notes in
// `corrected_while_stale` and `kept_place` what the old id meant. Ask `Part.is_stale` and
// `Alternative.place`, which take those into account.

// Its words are stored apart, to keep a post small. One that was written for an image has no
// stretch.
pub data Alternative {
  id: Version,
  form: AlternativeForm,
  stretch: Stretch?,
  author: Text,
  batch: Version? = none,   // For a cue of a subtitle file, it's the file's first id.
  covers: Stretch? = none,  // If that file was called complete, it's the stretch with its pauses.
  corrected_while_stale: Bool = false,
  kept_place: Version? = none,
}

// Saved rows have the names that these fields had at first.
pub Alternative is store.Row {
  id as "added_in"
  corrected_while_stale as "stays_stale"
  kept_place as "first_id"
}

const only_instant = Stretch { start_ms: 0, end_ms: 1 }

pub fn Alternative.played(self) -> Stretch { @stretch else only_instant }
fn Alternative.covered(self) -> Stretch { @covers else @played() }

pub fn Alternative.place(self) -> Version { @kept_place else @id }

// ## Parts

// `set_in` is the version in which the part got this content.
pub data Part {
  content: Content,
  is_essential: Bool,
  set_in: Version,
  alternatives: List<Alternative> = [],
}

// A stale alternative was written for content that has since been replaced.
pub fn Part.is_stale(self, alternative: Alternative) -> Bool {
  alternative.id <= @set_in or alternative.corrected_while_stale
}

pub fn Part.has_rising_ids(self) -> Bool {
  every i in 1..@alternatives.size { @alternatives[i - 1].id < @alternatives[i].id }
}

pub fn Part.stale_count(self) -> Size { @alternatives.count(each => @is_stale(each)) }
pub fn Part.current_count(self) -> Size { @alternatives.count(each => not @is_stale(each)) }

// Whether a reader who accepts these forms is given this alternative.
fn Part.offers(self, alternative: Alternative, accepted: [Form]) -> Bool {
  not @is_stale(alternative) and accepted.has(alternative.form.form)
}

// Returns the alternatives that a reader is given, in order.
pub fn Part.offered(self, accepted: [Form]) -> List<Alternative> {
  claim every alternative: Alternative {
    result.has(alternative)
      == (@alternatives.has(alternative)
        and is_current(alternative, self)
        and accepted.has(alternative.form.form))
  }

  claim every i in 0..result.size, j in i..result.size { are_in_order(result[i], result[j]) }

  @alternatives
    .filter(alternative => @offers(alternative, accepted))
    .sorted_by(alternative => (alternative.played().start_ms, alternative.place()))
}

// Returns the stretches of a track that don't reach the reader, going by the alternatives whose ids
// are at most `as_of`.
pub fn Part.missing(self, track: Track, accepted: [Form], as_of: Version) -> List<Stretch> {
  proved require has_track(@content, track)
  claim every instant: Int {
    stretches.includes(result, instant)
      == (is_within(@content, instant) and not reaches(self, track, instant, accepted, as_of))
  }

  if accepted.has(track.form) { return [] }
  usable = @alternatives.filter(alternative => {
    @offers(alternative, accepted)
      and alternative.id <= as_of
      and track_for(@content, alternative.form) == track
  })

  stretches.uncovered(@content.length(), usable.map(alternative => alternative.covered()))
}

pub fn Part.is_covered(self, accepted: [Form], as_of: Version) -> Bool {
  claim result == reaches_fully(self, accepted, as_of)

  for track in @content.tracks() {
    if @missing(track, accepted, as_of).first() is some(hole) {
      prove not reaches(self, track, hole.start_ms, accepted, as_of)
      return false
    }
  }

  true
}

// ## Parts that were saved when an image's description had a stretch

data AlternativeV1 { added_in: Version, form: AlternativeForm, stretch: Stretch, author: Text }

data PartV1 {
  content: Content,
  is_essential: Bool,
  set_in: Version,
  alternatives: List<AlternativeV1> = [],
}

pub PartV1 is store.Row

pub Part is store.Row {
  version = 2
  fn upgrade(take old: PartV1) -> Part {
    Part {
      content: old.content,
      is_essential: old.is_essential,
      set_in: old.set_in,
      alternatives: old.alternatives.map(alternative => alternative.upgraded(old)),
    }
  }
}

// What a stale alternative was written for is gone, but nobody describes one millisecond of a clip.
fn AlternativeV1.upgraded(self, part: PartV1) -> Alternative {
  may_be_of_image = @added_in <= part.set_in or part.content is :image(_)
  is_of_image = may_be_of_image and @form is :description and @stretch == only_instant
  stretch = if is_of_image { none } else { some(@stretch) }
  Alternative { id: @added_in, form: @form, stretch, author: @author }
}

// ## What the claims mean by "covered"
// These restate the rules above on purpose, and call none of them.

pub spec fn has_track(content: Content, track: Track) -> Bool {
  match track {
    :image => content is :image(_)
    :video => content is :video(_) | :silent_video(_)
    :audio => content is :video(_) | :audio(_)
  }
}

pub spec fn is_within(content: Content, instant: Int) -> Bool {
  match content {
    :audio(clip) | :video(clip) | :silent_video(clip) => 0 <= instant < clip.duration_ms
    :text(_) | :image(_) => instant == 0
  }
}

pub spec fn spans(stretch: Stretch?, instant: Int) -> Bool {
  if stretch is some(timed) { timed.start_ms <= instant < timed.end_ms } else { instant == 0 }
}

// A description tells what's seen, or what's heard if there's nothing to see.
pub spec fn conveys(form: AlternativeForm, content: Content, track: Track) -> Bool {
  if form is :description { track is not :audio or content is :audio(_) } else { track is :audio }
}

pub spec fn is_current(alternative: Alternative, part: Part) -> Bool {
  alternative.id > part.set_in and not alternative.corrected_while_stale
}

pub spec fn reaches(part: Part, track: Track, instant: Int, accepted: [Form], as_of: Int) -> Bool {
  accepted.has(track.form) or any alternative in part.alternatives {
    is_current(alternative, part)
      and alternative.id <= as_of
      and accepted.has(alternative.form.form)
      and conveys(alternative.form, part.content, track)
      and spans(alternative.covers else alternative.stretch, instant)
  }
}

pub spec fn reaches_fully(part: Part, accepted: [Form], as_of: Int) -> Bool {
  every track: Track, instant: Int {
    if has_track(part.content, track) and is_within(part.content, instant) {
      reaches(part, track, instant, accepted, as_of)
    }
  }
}

// ## What the claims mean by "in order"

pub spec fn place_of(alternative: Alternative) -> Int { alternative.kept_place else alternative.id }

pub spec fn are_in_order(first: Alternative, second: Alternative) -> Bool {
  (first.stretch?.start_ms else 0, place_of(first))
    <= (second.stretch?.start_ms else 0, place_of(second))
}

// The same, for what a reader is sent, which has ids but no places.
pub spec fn ids_are_in_order(id: Int, later_id: Int, part: Part) -> Bool {
  any first in part.alternatives {
    first.id == id
      and any second in part.alternatives { second.id == later_id and are_in_order(first, second) }
  }
}
