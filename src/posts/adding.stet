// A helper adding an alternative, or the cues of a subtitle file.
part of posts

// Returns the alternative's id.
pub fn Post.add_alternative(edit self, helper: Str, part: Number, new: NewAlternative) -> Version {
  // What was written for one clip never lands on the clip that replaced it.
  claim if succeeds { (old @parts)[part - 1].set_in <= new.version }

  // One that fits its part is taken exactly when the post has room, whatever is stale.
  claim succeeds
    == (part <= (old @parts).size
      and (old @parts)[part - 1].set_in <= new.version <= (old @version)
      and fits(new, (old @parts)[part - 1].content)
      and current_in(old @parts) < 2_000)

  // It counts at once, in the helper's form, and for no more of the part than they said.
  claim if succeeds {
    @parts[part - 1].alternatives.last() is some(added)
      and added.id == result
      and parts.is_current(added, @parts[part - 1])
      and result <= @version
      and added.form == new.form
      and added.batch is none
      and added.covers is none
      and (added.stretch is none) == (@parts[part - 1].content is :image(_))
      and every instant: Int {
        parts.spans(added.stretch, instant)
          == if new.stretch is some(asked) {
            asked.start_ms <= instant < asked.end_ms
          } else {
            parts.is_within(@parts[part - 1].content, instant)
          }
      }
  }

  index = @index_as_seen(part, new.version)
  stretch = stretch_for(@parts[index].content, new)
  @check_room(1)

  @version += 1
  @parts[index].alternatives.push(Alternative {
    id: @version,
    form: new.form,
    stretch,
    author: helper,
  })

  @version
}

// Fails unless the part is still what a helper saw in that version.
fn Post.index_as_seen(self, part: Number, seen: Version) -> Size {
  index = @index_of(part)
  error.check(seen <= @version, "The post has no such version.", code: "no_such_version")
  if seen < @parts[index].set_in {
    fail error.conflict("The part has been replaced since you looked at it.", code: "replaced")
  }

  index
}

fn stretch_for(content: Content, new: NewAlternative) -> Stretch? {
  if parts.track_for(content, new.form) is none {
    fail error.bad_request(
      "Captions and transcripts are for sound, and descriptions for images and clips.",
      code: "unsuited_form",
    )
  }

  stretch = new.stretch else return Stretch { start_ms: 0, end_ms: try content.duration_ms() }
  is_inside = content.duration_ms() is some(duration_ms) and stretch.end_ms <= duration_ms
  error.check(is_inside, "A stretch has to lie within a clip.", code: "bad_stretch")
  stretch
}

pub fn Post.length_to_subtitle(self, part: Number, seen: Version, form: AlternativeForm) -> Length {
  @parts[@index_as_seen(part, seen)].content.to_subtitle(form).1
}

// Returns the first cue's id.
pub fn Post.add_batch(edit self, helper: Str, part: Number, new: NewBatch) -> Version {
  // A file that suits its clip as it now is is taken exactly when all of its cues fit.
  claim succeeds
    == (part <= (old @parts).size
      and (old @parts)[part - 1].set_in <= new.version <= (old @version)
      and takes_subtitles((old @parts)[part - 1].content, new.form)
      and current_in(old @parts) + new.cues.size <= 2_000)
  claim if fails { identical(self, old self) }

  // It adds each cue, under the next ids, and nothing else.
  spec had = (old @parts).get(part - 1)?.alternatives.size else 0
  claim if succeeds {
    result == (old @version) + 1
      and @version == (old @version) + new.cues.size
      and @parts[part - 1].alternatives.size == had + new.cues.size
      and @parts[part - 1].alternatives[..had] == (old @parts)[part - 1].alternatives
      and every i, cue in new.cues {
        added = @parts[part - 1].alternatives[had + i]
        (added.id, added.form, added.author) == (result + i, new.form, helper)
          and parts.is_current(added, @parts[part - 1])
          and added.batch == result
          and added.stretch == cue.stretch
      }
  }

  // Only a complete file covers any pauses, and each cue then has just its own.
  claim if succeeds {
    every i in 0..new.cues.size {
      covers = @parts[part - 1].alternatives[had + i].covers
      (covers is not none) == new.is_complete
        and if new.is_complete {
          every instant: Int {
            parts.spans(covers, instant) == stretches.belongs_to(
              i,
              instant,
              @parts[part - 1].content.length(),
              new.cues.map(cue => cue.stretch),
            )
          }
        }
    }
  }

  length = @length_to_subtitle(part, new.version, new.form)
  if new.cues.any(cue => cue.stretch.end_ms > length) { panic("cues are cut as they're read") }
  @check_room(new.cues.size)

  timed = new.cues.map(cue => cue.stretch)
  covers = if new.is_complete { some(stretches.with_pauses(length, timed)) } else { none }
  batch = @version + 1
  added = List.filled_by(new.cues.size, i => Alternative {
    id: batch + i,
    form: new.form,
    stretch: timed[i],
    author: helper,
    batch,
    covers: covers.map(each => each[i]),
  })

  @version += added.size
  @parts[part - 1].alternatives.append(added)
  batch
}

// ## What the claims mean by suiting a part
// These restate the rules above on purpose, and call none of them.

spec fn fits(new: NewAlternative, content: Content) -> Bool {
  match content {
    :text(_) => false
    :image(_) => new.form is :description and new.stretch is none
    :audio(clip) | :video(clip) | :silent_video(clip) => (new.form is :description
        or content is not :silent_video(_))
      and if new.stretch is some(asked) { asked.end_ms <= clip.duration_ms }
  }
}

spec fn takes_subtitles(content: Content, form: AlternativeForm) -> Bool {
  content is :audio(_) | :video(_) or (content is :silent_video(_) and form is :description)
}
