// What a gap holds up, and what would close it. A gap is a track of an essential part that doesn't
// fully reach some reader.
import json { Json }
import ./forms { AlternativeForm, Form, Forms, Track }
import ./parts { Content, Part, Version }
import ./stretches { Stretch }

// The readers who accept exactly these forms.
pub data Group { accepted: Forms, readers: u32 }

// A reader who accepts none of the forms that suit a track would hold it in the queue for ever.
fn can_be_helped(content: Content, track: Track, accepted: [Form]) -> Bool {
  proved require parts.has_track(content, track)
  claim result == any form: AlternativeForm {
    accepted.has(form.form) and parts.conveys(form, content, track)
  }

  AlternativeForm.all.any(
    form => accepted.has(form.form) and parts.track_for(content, form) == track
  )
}

pub spec fn is_held_up(part: Part, track: Track, accepted: [Form], version: Int) -> Bool {
  part.is_essential
    and (any form: AlternativeForm {
      accepted.has(form.form) and parts.conveys(form, part.content, track)
    })
    and (any instant: Int {
      parts.is_within(part.content, instant)
        and not parts.reaches(part, track, instant, accepted, version)
    })
}

fn holds_up(part: Part, track: Track, accepted: [Form], version: Version) -> Bool {
  proved require parts.has_track(part.content, track)
  claim result == is_held_up(part, track, accepted, version)

  if not part.is_essential or not can_be_helped(part.content, track, accepted) { return false }
  hole = part.missing(track, accepted, version).first() else return false
  prove not parts.reaches(part, track, hole.start_ms, accepted, version)
  true
}

pub spec fn count_held_up(part: Part, track: Track, version: Int, audience: [Group]) -> Int {
  audience.sum(group => if is_held_up(part, track, group.accepted, version) {
    Int(group.readers)
  } else {
    0
  })
}

pub fn readers_held_up(part: Part, track: Track, version: Version, audience: [Group]) -> Int {
  proved require parts.has_track(part.content, track)
  claim result == count_held_up(part, track, version, audience)
  claim (result > 0) == any group in audience {
    group.readers > 0 and is_held_up(part, track, group.accepted, version)
  }

  audience.sum(group => if holds_up(part, track, group.accepted, version) {
    Int(group.readers)
  } else {
    0
  })
}

// Adding this form over these stretches closes the gap for this many readers. An image has no
// stretches.
pub data Remedy { form: AlternativeForm, readers: Int, stretches: List<Stretch> }
pub Remedy is Json

// The remedy that helps the most readers comes first.
pub fn remedies(part: Part, track: Track, version: Version, audience: [Group]) -> List<Remedy> {
  require part.content.tracks().has(track)

  var found = List<Remedy>()
  for form in AlternativeForm.all {
    if parts.track_for(part.content, form) != track { continue }
    helped = audience.filter(group => group.accepted.has(form.form))
    readers = readers_held_up(part, track, version, helped)
    if readers == 0 { continue }

    holes = helped.flat_map(group => part.missing(track, group.accepted, version))
    merged = stretches.merged(part.content.length(), holes)
    found.push(Remedy {
      form,
      readers,
      stretches: merged.filter_map(hole => part.content.if_timed(hole)),
    })
  }

  found.sorted_by(remedy => -remedy.readers)
}
