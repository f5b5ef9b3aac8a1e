// A helper correcting an alternative's words.
part of posts

// Gives an alternative the id under which its new words are saved, and returns that. It needs no
// room.
pub fn Post.correct_alternative(edit self, member: Str, id: Int) -> Version {
  // Its helper always can, however full the post is.
  claim if is_written_by(old self, id, member) { succeeds }
  claim if fails { identical(self, old self) }
  claim if succeeds { result == (old @version) + 1 and @version == result }
  claim if succeeds { renumbers_only(old self, self, id, member) }
  claim if succeeds { records_correction(old self, self, id) }
  claim if succeeds { post_changes.changes_only_own(old self, self, member) }
  claim if succeeds { has_same_gaps(old self, self) }

  for edit part in @parts {
    at = part.alternatives.find_where(alternative => alternative.id == id) else continue
    was = part.alternatives[at]
    if member != was.author { fail error.forbidden("Only its helper can correct it.") }

    @version += 1
    is_stale = part.is_stale(was)
    corrected = Alternative {
      ..was,
      id: @version,
      corrected_while_stale: is_stale,
      kept_place: was.place(),
    }

    part.alternatives.remove(at)
    part.alternatives.push(corrected)
    if not is_stale { @corrected_in[was.form.form] = @version }
    return @version
  }

  fail error.not_found()
}

// ## What the claims ask of a correction

spec fn is_written_by(post: Post, id: Int, member: Str) -> Bool {
  (any part in post.parts {
    any each in part.alternatives { each.id == id }
  })
    and every part in post.parts {
      every each in part.alternatives {
        if each.id == id { each.author == member }
      }
    }
}

// The alternative is the member's own. It gets the post's new version as its id, and nothing else
// in the parts changes.
spec fn renumbers_only(before: Post, after: Post, id: Int, member: Str) -> Bool {
  after.edited_in == before.edited_in
    and after.parts.size == before.parts.size
    and any i, was in before.parts {
      (every j, other in before.parts { j == i or after.parts[j] == other })
        and any at, each in was.alternatives {
          each.id == id
            and each.author == member
            and renumbers(was, after.parts[i], at, after.version)
        }
    }
}

// The alternative at `at` has made way for one with this id, which is otherwise like it.
spec fn renumbers(was: Part, now: Part, at: Int, id: Int) -> Bool {
  0 <= at < was.alternatives.size
    and now == Part { ..was, alternatives: now.alternatives }
    and now.alternatives.last() is some(new)
    and now.alternatives == was.alternatives[..at] + was.alternatives[at + 1..] + [new]
    and new.id == id
    and new == Alternative {
      ..was.alternatives[at],
      id: new.id,
      corrected_while_stale: new.corrected_while_stale,
      kept_place: new.kept_place,
    }
    and parts.place_of(new) == parts.place_of(was.alternatives[at])
    and parts.is_current(new, now) == parts.is_current(was.alternatives[at], was)
}

// If the alternative was current, the post is unread for whoever was shown its form and still
// accepts that. No other correction is recorded or forgotten.
spec fn records_correction(before: Post, after: Post, id: Int) -> Bool {
  any part in before.parts {
    any each in part.alternatives {
      each.id == id and every form: Form {
        if parts.is_current(each, part) and form == each.form.form {
          after.corrected_in.get(form) == after.version and undoes_earlier_marks(after, form)
        } else {
          after.corrected_in.get(form) == before.corrected_in.get(form)
        }
      }
    }
  }
}

spec fn undoes_earlier_marks(post: Post, form: Form) -> Bool {
  every mark: ReadMark, accepted: Forms {
    if mark.version < post.version and mark.shown_in.has(form) and accepted.has(form) {
      not post.is_read(mark, accepted)
    }
  }
}

// No gap opens, and none closes, as it would if a replaced clip's caption came back.
spec fn has_same_gaps(before: Post, after: Post) -> Bool {
  after.parts.size == before.parts.size and every i, was in before.parts {
    every track: Track, instant: Int, accepted: List<Form> {
      parts.reaches(after.parts[i], track, instant, accepted, after.version)
        == parts.reaches(was, track, instant, accepted, before.version)
    }
  }
}
