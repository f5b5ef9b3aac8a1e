// A post, and whether it's available to a reader.
import error
import format
import json { Json }
import server/store
import ./forms { AlternativeForm, Form, Forms, Track }
import ./legible { is_legible, is_missing_mark }
import ./parts { Alternative, Content, Part, Version, Words }
import ./post_changes
import ./stretches { Length, Stretch }

// A part as its author sends it.
pub data NewPart is Json { content: format.Flat<Content>, essential: Bool = true }
  where if content.value is :text(writing) { is_legible(writing.text) } else { true },
    "has nothing in it to read"

pub type NewParts = List<NewPart> where 1 <= it.size <= 20, "must have 1 to 20 parts"

// A blank description would close a gap and tell the reader nothing, and so would a gap's own mark.
pub type NewWords = Words
  where is_legible(it), "has nothing in it to read",
    not is_missing_mark(it), "can't say only [missing]"

// An alternative as a helper sends it. `version` is that of the post as they looked at it. With no
// stretch, it's for the whole part.
pub data NewAlternative is Json {
  version: Version,
  form: AlternativeForm,
  text: NewWords,
  stretch: Stretch?,
}

// One cue of a subtitle file.
pub data NewCue { stretch: Stretch, text: NewWords }

// A subtitle file's cues, in its order. It's complete if its helper says that nothing outside them
// needs words.
pub data NewBatch { version: Version, form: AlternativeForm, is_complete: Bool, cues: List<NewCue> }

// A post's alternatives are limited apart, so that a replaced clip's leave room for the new one's.
const max_current = 2_000
const max_stale = 2_000

// Posts are numbered from 1 within their thread, and parts within their post.
pub type Number = Int where it >= 1

// A reply depends on the post that it answers, unless its author says that it stands alone.
pub data ReplyTo { post: Number, stands_alone: Bool = false }

// A post as a reader was shown it: its version, and the forms that they accepted when they fetched
// it.
pub data ReadMark { version: Version, shown_in: Forms }

// A mark used to be just a version, and went by whatever forms its reader accepts. Those still do.
pub ReadMark is store.Row {
  version = 2
  fn upgrade(take old: Version) -> ReadMark { ReadMark { version: old, shown_in: Form.all } }
}

pub type Post {
  pub readonly author: Text,
  pub readonly posted_at: Moment,
  pub readonly reply_to: ReplyTo?,
  pub readonly version: Version,
  pub readonly edited_in: Version,  // the version in which its author last changed it
  pub readonly parts: List<Part>,

  // The version in which a current alternative of each form was last corrected. It's kept here
  // because it has to outlast the alternative.
  pub readonly corrected_in: Map<Form, Version> = Map(),
}
  // Otherwise a bare screenshot that's marked optional would be "available" to everyone.
  claim @parts.any(part => part.is_essential)
  claim @edited_in <= @version
  claim every _, corrected in @corrected_in { corrected <= @version }
  claim every part in @parts {
    part.set_in <= @edited_in
      and every alternative in part.alternatives { alternative.added_in <= @version }
  }

  // A part's first alternatives are those with the lowest ids.
  claim every part in @parts {
    every i in 1..part.alternatives.size {
      part.alternatives[i - 1].added_in < part.alternatives[i].added_in
    }
  }

  claim @parts.sum(part => part.stale_count()) <= 2_000
  claim @parts.sum(part => part.current_count()) <= 2_000

pub Post is store.Row

pub fn Post.new(author: Str, posted_at: Moment, reply_to: ReplyTo?, listed: NewParts) -> Post {
  claim succeeds == listed.any(new => new.essential)
  claim if succeeds {
    result.parts.size == listed.size and every i, part in result.parts {
      part.content == listed[i].content.value
        and part.is_essential == listed[i].essential
        and part.alternatives.is_empty()
    }
  }

  new_parts = listed.map(new => {
    Part { content: new.content.value, is_essential: new.essential, set_in: 1 }
  })

  if not new_parts.any(part => part.is_essential) { fail no_essential_part() }
  Post { author, posted_at, reply_to, version: 1, edited_in: 1, parts: new_parts }
}

fn no_essential_part() -> error.Error {
  error.bad_request("A post needs at least one essential part.", code: "no_essential_part")
}

pub fn Post.depends_on(self) -> Number? {
  reply_to = try @reply_to
  if reply_to.stands_alone { none } else { reply_to.post }
}

pub fn Post.is_available(self, accepted: [Form]) -> Bool {
  claim result == every part in @parts {
    if part.is_essential { parts.reaches_fully(part, accepted, @version) }
  }

  @parts.all(part => not part.is_essential or part.is_covered(accepted, @version))
}

// Whether a reader who was shown this version could use the post as it now stands. Alternatives
// that came later don't count, since they never saw those, and nor do any that have been withdrawn.
pub fn Post.was_usable_in(self, shown: Version, accepted: [Form]) -> Bool {
  claim result
    == (@edited_in <= shown <= @version and every part in @parts {
      if part.is_essential { parts.reaches_fully(part, accepted, shown) }
    })

  @edited_in <= shown <= @version
    and @parts.all(part => not part.is_essential or part.is_covered(accepted, shown))
}

fn Post.is_corrected_since(self, shown: Version, form: Form) -> Bool {
  @corrected_in.get(form) is some(corrected) and corrected > shown
}

// A form counts only if the reader was shown the post in it, and still accepts it.
pub fn Post.is_read(self, mark: ReadMark?, accepted: [Form]) -> Bool {
  claim result
    == (mark is some(marked)
      and @was_usable_in(marked.version, forms.in_both(marked.shown_in, accepted))
      and every form: Form {
        if marked.shown_in.has(form) and accepted.has(form) {
          (@corrected_in.get(form) else 0) <= marked.version
        }
      })

  // No correction leaves a post unread for good.
  claim if mark is some(marked) and marked.version == @version and marked.shown_in == accepted {
    result == @is_available(accepted)
  }

  // No post counts as read while it's unavailable, or has content that the reader hasn't seen, or
  // if they couldn't use what they were shown.
  claim if result { @is_available(accepted) }
  claim if result {
    mark is some(marked) and every part in @parts {
      part.set_in <= marked.version
        and if part.is_essential { parts.reaches_fully(part, marked.shown_in, marked.version) }
    }
  }

  shown = mark else return false
  counted = forms.in_both(shown.shown_in, accepted)
  @was_usable_in(shown.version, counted)
    and not counted.any(form => @is_corrected_since(shown.version, form))
}

pub fn Post.index_of(self, part: Number) -> Size {
  if part > @parts.size { fail error.not_found() }
  part - 1
}

// Alternatives are kept, so that a helper can reuse their words, and this returns those that
// there's no room to keep. Changing only whether the part is essential leaves them current.
pub fn Post.replace_part(
  edit self,
  member: Str,
  number: Number,
  new: NewPart,
) -> List<Alternative> {
  // The author can always replace a part, so long as an essential one is left.
  claim succeeds
    == (number <= (old @parts).size
      and member == (old @author)
      and (new.essential or any i, part in old @parts { i != number - 1 and part.is_essential }))
  claim if succeeds {
    member == @author
      and @parts[number - 1].content == new.content.value
      and @parts[number - 1].is_essential == new.essential
      and every i, part in @parts { i == number - 1 or part == (old @parts)[i] }
  }

  // New content reaches nobody through what was written before it.
  claim if succeeds and (old @parts)[number - 1].content != new.content.value {
    every accepted: List<Form> { @parts[number - 1].offered(accepted).is_empty() }
  }

  // It deletes what it returns, which is the part's oldest alternatives, and just enough of them.
  claim if succeeds {
    (old @parts)[number - 1].alternatives == result + @parts[number - 1].alternatives
  }

  claim if succeeds and not result.is_empty() {
    (old @parts)[number - 1].content != new.content.value and stale_in(@parts) == 2_000
  }

  // No room is left taken by what was written for the old content.
  claim if succeeds and (old @parts)[number - 1].content != new.content.value {
    current_in(@parts) == current_in(old @parts) - current_of((old @parts)[number - 1])
  }

  index = @index_of(number)
  if member != @author {
    fail error.forbidden("Only a post's author can replace its parts.")
  }

  var part = @parts[index]
  is_new_content = part.content != new.content.value
  if not is_new_content and part.is_essential == new.essential { return [] }

  var deleted = List<Alternative>()
  if is_new_content {
    excess = @parts.sum(each => each.stale_count()) + part.current_count() - max_stale

    // The other parts are within the limit, so this one always has enough to delete.
    prove excess <= part.alternatives.size
    if excess > 0 {
      deleted.extend(part.alternatives[..excess])
      part.alternatives.remove_range(0, excess)
    }

    part.content = new.content.value
    part.set_in = @version + 1
  }

  part.is_essential = new.essential
  var new_parts = @parts
  new_parts[index] = part
  prove if is_new_content {
    stale_of(new_parts[index]) == new_parts[index].alternatives.size
  }

  prove @parts.sum(each => each.stale_count()) == stale_in(@parts)
  prove stale_in(new_parts)
    == stale_in(@parts) - stale_of(@parts[index]) + stale_of(new_parts[index])
  if not new_parts.any(each => each.is_essential) { fail no_essential_part() }

  @version += 1
  @edited_in = @version
  @parts = new_parts
  deleted
}

// Returns the alternative's id.
pub fn Post.add_alternative(edit self, helper: Str, part: Number, new: NewAlternative) -> Version {
  // What was written for one clip never lands on the clip that replaced it.
  claim if succeeds { (old @parts)[part - 1].set_in <= new.version }

  // One that fits its part is taken exactly when the post has room, whatever is stale.
  claim succeeds
    == (part <= (old @parts).size
      and (old @parts)[part - 1].set_in <= new.version <= (old @version)
      and fits(new, (old @parts)[part - 1].content)
      and current_in(old @parts) < 2_000)

  // It counts at once, in the helper's form, and for no more of the part than they said.
  claim if succeeds {
    @parts[part - 1].alternatives.last() is some(added)
      and added.added_in == result
      and parts.is_current(added, @parts[part - 1])
      and result <= @version
      and added.form == new.form
      and added.batch is none
      and added.covers is none
      and (added.stretch is none) == (@parts[part - 1].content is :image(_))
      and every instant: Int {
        parts.spans(added.stretch, instant)
          == if new.stretch is some(asked) {
            asked.start_ms <= instant < asked.end_ms
          } else {
            parts.is_within(@parts[part - 1].content, instant)
          }
      }
  }

  index = @index_as_seen(part, new.version)
  stretch = stretch_for(@parts[index].content, new)
  @check_room(1)

  @version += 1
  @parts[index].alternatives.push(Alternative {
    added_in: @version,
    form: new.form,
    stretch,
    author: helper,
  })

  @version
}

// Fails unless the part is still what a helper saw in that version.
fn Post.index_as_seen(self, part: Number, seen: Version) -> Size {
  index = @index_of(part)
  error.check(seen <= @version, "The post has no such version.", code: "no_such_version")
  if seen < @parts[index].set_in {
    fail error.conflict("The part has been replaced since you looked at it.", code: "replaced")
  }

  index
}

fn Post.check_room(self, wanted: Size) {
  if @parts.sum(each => each.current_count()) + wanted > max_current {
    fail error.conflict(
      "The post has too many alternatives. Withdraw some.",
      code: "too_many_alternatives",
    )
  }
}

fn stretch_for(content: Content, new: NewAlternative) -> Stretch? {
  if parts.track_for(content, new.form) is none {
    fail error.bad_request(
      "Captions and transcripts are for sound, and descriptions for images and clips.",
      code: "unsuited_form",
    )
  }

  stretch = new.stretch else return Stretch { start_ms: 0, end_ms: try content.duration_ms() }
  is_inside = content.duration_ms() is some(duration_ms) and stretch.end_ms <= duration_ms
  error.check(is_inside, "A stretch has to lie within a clip.", code: "bad_stretch")
  stretch
}

pub fn Post.length_to_subtitle(self, part: Number, seen: Version, form: AlternativeForm) -> Length {
  @parts[@index_as_seen(part, seen)].content.to_subtitle(form).1
}

// Returns the first cue's id.
pub fn Post.add_batch(edit self, helper: Str, part: Number, new: NewBatch) -> Version {
  // A file that suits its clip as it now is is taken exactly when all of its cues fit.
  claim succeeds
    == (part <= (old @parts).size
      and (old @parts)[part - 1].set_in <= new.version <= (old @version)
      and takes_subtitles((old @parts)[part - 1].content, new.form)
      and current_in(old @parts) + new.cues.size <= 2_000)
  claim if fails { identical(self, old self) }

  // It adds each cue, under the next ids, and nothing else.
  spec had = (old @parts).get(part - 1)?.alternatives.size else 0
  claim if succeeds {
    result == (old @version) + 1
      and @version == (old @version) + new.cues.size
      and @parts[part - 1].alternatives.size == had + new.cues.size
      and @parts[part - 1].alternatives[..had] == (old @parts)[part - 1].alternatives
      and every i, cue in new.cues {
        added = @parts[part - 1].alternatives[had + i]
        (added.added_in, added.form, added.author) == (result + i, new.form, helper)
          and parts.is_current(added, @parts[part - 1])
          and added.batch == result
          and added.stretch == cue.stretch
      }
  }

  // Only a complete file covers any pauses, and each cue then has just its own.
  claim if succeeds {
    every i in 0..new.cues.size {
      covers = @parts[part - 1].alternatives[had + i].covers
      (covers is not none) == new.is_complete
        and if new.is_complete {
          every instant: Int {
            parts.spans(covers, instant) == stretches.belongs_to(
              i,
              instant,
              @parts[part - 1].content.length(),
              new.cues.map(cue => cue.stretch),
            )
          }
        }
    }
  }

  length = @length_to_subtitle(part, new.version, new.form)
  if new.cues.any(cue => cue.stretch.end_ms > length) { panic("cues are cut as they're read") }
  @check_room(new.cues.size)

  timed = new.cues.map(cue => cue.stretch)
  covers = if new.is_complete { some(stretches.with_pauses(length, timed)) } else { none }
  batch = @version + 1
  added = List.filled_by(new.cues.size, i => Alternative {
    added_in: batch + i,
    form: new.form,
    stretch: timed[i],
    author: helper,
    batch,
    covers: covers.map(each => each[i]),
  })

  @version += added.size
  @parts[part - 1].alternatives.append(added)
  batch
}

// Gives an alternative the id under which its new words are saved, and returns that. It needs no
// room.
pub fn Post.correct_alternative(edit self, member: Str, id: Int) -> Version {
  // Its helper always can, however full the post is.
  claim if (any part in old @parts {
    any each in part.alternatives { each.added_in == id }
  })
      and every part in old @parts {
        every each in part.alternatives {
          if each.added_in == id { each.author == member }
        }
      } {
    succeeds
  }

  claim if fails { identical(self, old self) }

  // Nobody else can. It gets the next id, and nothing else in the post changes.
  claim if succeeds {
    result == (old @version) + 1
      and @version == result
      and @edited_in == (old @edited_in)
      and @parts.size == (old @parts).size
      and any i, was in old @parts {
        (every j, other in old @parts { j == i or @parts[j] == other })
          and any at, each in was.alternatives {
            each.added_in == id and each.author == member and renumbers(was, @parts[i], at, result)
          }
      }
  }

  // If it was current, the post is unread for whoever was shown its form and still accepts that.
  // No other correction is recorded or forgotten.
  claim if succeeds {
    any part in old @parts {
      any each in part.alternatives {
        each.added_in == id and every form: Form {
          if parts.is_current(each, part) and form == each.form.form {
            @corrected_in.get(form) == result and undoes_earlier_marks(self, form)
          } else {
            @corrected_in.get(form) == (old @corrected_in).get(form)
          }
        }
      }
    }
  }

  // Whatever comes or goes is the member's own.
  claim if succeeds { post_changes.changes_only_own(old self, self, member) }

  // No gap opens, and none closes, as it would if a replaced clip's caption came back.
  claim if succeeds {
    every i, was in old @parts {
      every track: Track, instant: Int, accepted: List<Form> {
        parts.reaches(@parts[i], track, instant, accepted, @version)
          == parts.reaches(was, track, instant, accepted, old @version)
      }
    }
  }

  for edit part in @parts {
    at = part.alternatives.find_where(alternative => alternative.added_in == id) else continue
    was = part.alternatives[at]
    if member != was.author { fail error.forbidden("Only its helper can correct it.") }

    @version += 1
    corrected = Alternative {
      ..was,
      added_in: @version,
      stays_stale: part.is_stale(was),
      first_id: was.place(),
    }

    part.alternatives.remove(at)
    part.alternatives.push(corrected)
    if not corrected.stays_stale { @corrected_in[was.form.form] = @version }
    return @version
  }

  fail error.not_found()
}

spec fn undoes_earlier_marks(post: Post, form: Form) -> Bool {
  every mark: ReadMark, accepted: Forms {
    if mark.version < post.version and mark.shown_in.has(form) and accepted.has(form) {
      not post.is_read(mark, accepted)
    }
  }
}

// The alternative at `at` has made way for one with this id, which is otherwise like it.
spec fn renumbers(was: Part, now: Part, at: Int, id: Int) -> Bool {
  0 <= at < was.alternatives.size
    and now == Part { ..was, alternatives: now.alternatives }
    and now.alternatives.last() is some(new)
    and now.alternatives == was.alternatives[..at] + was.alternatives[at + 1..] + [new]
    and new.added_in == id
    and new == Alternative {
      ..was.alternatives[at],
      added_in: new.added_in,
      stays_stale: new.stays_stale,
      first_id: new.first_id,
    }
    and parts.turn_of(new) == parts.turn_of(was.alternatives[at])
    and parts.is_current(new, now) == parts.is_current(was.alternatives[at], was)
}

// The post's author and the admin may do this too, so that a wrong description doesn't outlast its
// helper.
pub fn Post.withdraw_alternative(edit self, member: Str, id: Int, is_admin: Bool = false) {
  claim if is_admin or member == (old @author) {
    succeeds == any part in old @parts {
      any each in part.alternatives { each.added_in == id }
    }
  }

  // It adds nothing, and takes away only the one that was named, for one of those three.
  claim @parts.size == (old @parts).size and every i, was in old @parts {
    (every each in @parts[i].alternatives { was.alternatives.has(each) })
      and every each in was.alternatives {
        @parts[i].alternatives.has(each)
          or (each.added_in == id and (member == each.author or member == @author or is_admin))
      }
  }

  for edit part in @parts {
    at = part.alternatives.find_where(alternative => alternative.added_in == id) else continue
    check_withdrawer(member, part.alternatives[at], @author, is_admin)
    part.alternatives.remove(at)
    return
  }

  fail error.not_found()
}

// Returns all that was left of a subtitle file, current or stale.
pub fn Post.withdraw_batch(
  edit self,
  member: Str,
  batch: Int,
  is_admin: Bool,
) -> List<Alternative> {
  claim if is_admin or member == (old @author) {
    succeeds == any part in old @parts {
      any each in part.alternatives { each.batch == batch }
    }
  }

  claim if succeeds and not is_admin and member != (old @author) {
    every part in old @parts {
      every each in part.alternatives {
        if each.batch == batch { each.author == member }
      }
    }
  }

  // It takes away all of that file, and nothing else.
  claim if succeeds {
    @version == (old @version) and @parts.size == (old @parts).size and every i, was in old @parts {
      identical(@parts[i], Part { ..was, alternatives: @parts[i].alternatives })
        and every each: Alternative {
          @parts[i].alternatives.has(each) == (was.alternatives.has(each) and each.batch != batch)
        }
    }
  }

  left = @parts.flat_map(part => part.alternatives.filter(each => each.batch == batch))
  prove every part in @parts {
    every each in part.alternatives {
      if each.batch == batch { left.has(each) }
    }
  }

  if left.is_empty() { fail error.not_found() }
  for done, cue in left {
    invariant is_admin or member == @author or every i in 0..done { left[i].author == member }

    check_withdrawer(member, cue, @author, is_admin)
  }

  new_parts = @parts.map(part => Part { ..part, alternatives: without(part.alternatives, batch) })
  prove every i, part in new_parts {
    stale_of(part) <= stale_of(@parts[i]) and current_of(part) <= current_of(@parts[i])
  }

  prove stale_in(new_parts) <= stale_in(@parts) and current_in(new_parts) <= current_in(@parts)
  prove @parts.sum(each => each.stale_count()) == stale_in(@parts)
  prove @parts.sum(each => each.current_count()) == current_in(@parts)
  @parts = new_parts
  left
}

fn without(alternatives: [Alternative], batch: Int) -> List<Alternative> {
  claim result == alternatives.filter(each => each.batch != batch)
  claim if ids_rise(alternatives) { ids_rise(result) }

  alternatives.filter(each => each.batch != batch)
}

spec fn ids_rise(alternatives: [Alternative]) -> Bool {
  every i in 1..alternatives.size { alternatives[i - 1].added_in < alternatives[i].added_in }
}

fn check_withdrawer(member: Str, alternative: Alternative, post_author: Str, is_admin: Bool) {
  if member != alternative.author and member != post_author and not is_admin {
    fail error.forbidden("Only its helper, the post's author or the admin can withdraw it.")
  }
}

// ## What the claims mean by a post's room
// These restate the rules above on purpose, and call none of them.

spec fn current_of(part: Part) -> Int {
  part.alternatives.count(each => parts.is_current(each, part))
}

spec fn current_in(listed: [Part]) -> Int { listed.sum(part => current_of(part)) }

spec fn stale_of(part: Part) -> Int {
  part.alternatives.count(each => not parts.is_current(each, part))
}

spec fn stale_in(listed: [Part]) -> Int { listed.sum(part => stale_of(part)) }

spec fn fits(new: NewAlternative, content: Content) -> Bool {
  match content {
    :text(_) => false
    :image(_) => new.form is :description and new.stretch is none
    :audio(clip) | :video(clip) | :silent_video(clip) => (new.form is :description
        or content is not :silent_video(_))
      and if new.stretch is some(asked) { asked.end_ms <= clip.duration_ms }
  }
}

spec fn takes_subtitles(content: Content, form: AlternativeForm) -> Bool {
  content is :audio(_) | :video(_) or (content is :silent_video(_) and form is :description)
}
