// A helper correcting an alternative's words.
part of posts

// Gives an alternative the id under which its new words are saved, and returns that. It needs no
// room.
pub fn Post.correct_alternative(edit self, member: Str, id: Int) -> Version {
  // Its helper always can, however full the post is.
  claim if (any part in old @parts {
    any each in part.alternatives { each.id == id }
  })
      and every part in old @parts {
        every each in part.alternatives {
          if each.id == id { each.author == member }
        }
      } {
    succeeds
  }

  claim if fails { identical(self, old self) }

  // Nobody else can. It gets the next id, and nothing else in the post changes.
  claim if succeeds {
    result == (old @version) + 1
      and @version == result
      and @edited_in == (old @edited_in)
      and @parts.size == (old @parts).size
      and any i, was in old @parts {
        (every j, other in old @parts { j == i or @parts[j] == other })
          and any at, each in was.alternatives {
            each.id == id and each.author == member and renumbers(was, @parts[i], at, result)
          }
      }
  }

  // If it was current, the post is unread for whoever was shown its form and still accepts that.
  // No other correction is recorded or forgotten.
  claim if succeeds {
    any part in old @parts {
      any each in part.alternatives {
        each.id == id and every form: Form {
          if parts.is_current(each, part) and form == each.form.form {
            @corrected_in.get(form) == result and undoes_earlier_marks(self, form)
          } else {
            @corrected_in.get(form) == (old @corrected_in).get(form)
          }
        }
      }
    }
  }

  // Whatever comes or goes is the member's own.
  claim if succeeds { post_changes.changes_only_own(old self, self, member) }

  // No gap opens, and none closes, as it would if a replaced clip's caption came back.
  claim if succeeds {
    every i, was in old @parts {
      every track: Track, instant: Int, accepted: List<Form> {
        parts.reaches(@parts[i], track, instant, accepted, @version)
          == parts.reaches(was, track, instant, accepted, old @version)
      }
    }
  }

  for edit part in @parts {
    at = part.alternatives.find_where(alternative => alternative.id == id) else continue
    was = part.alternatives[at]
    if member != was.author { fail error.forbidden("Only its helper can correct it.") }

    @version += 1
    corrected = Alternative {
      ..was,
      id: @version,
      corrected_while_stale: part.is_stale(was),
      kept_place: was.place(),
    }

    part.alternatives.remove(at)
    part.alternatives.push(corrected)
    if not part.is_stale(was) { @corrected_in[was.form.form] = @version }
    return @version
  }

  fail error.not_found()
}

// ## What the claims ask of a correction

spec fn undoes_earlier_marks(post: Post, form: Form) -> Bool {
  every mark: ReadMark, accepted: Forms {
    if mark.version < post.version and mark.shown_in.has(form) and accepted.has(form) {
      not post.is_read(mark, accepted)
    }
  }
}

// The alternative at `at` has made way for one with this id, which is otherwise like it.
spec fn renumbers(was: Part, now: Part, at: Int, id: Int) -> Bool {
  0 <= at < was.alternatives.size
    and now == Part { ..was, alternatives: now.alternatives }
    and now.alternatives.last() is some(new)
    and now.alternatives == was.alternatives[..at] + was.alternatives[at + 1..] + [new]
    and new.id == id
    and new == Alternative {
      ..was.alternatives[at],
      id: new.id,
      corrected_while_stale: new.corrected_while_stale,
      kept_place: new.kept_place,
    }
    and parts.place_of(new) == parts.place_of(was.alternatives[at])
    and parts.is_current(new, now) == parts.is_current(was.alternatives[at], was)
}
