// Withdrawing an alternative, or what's left of a subtitle file.
part of posts

// The post's author and the admin may do this too, so that a wrong description doesn't outlast its
// helper.
pub fn Post.withdraw_alternative(edit self, member: Str, id: Int, is_admin: Bool = false) {
  claim if is_admin or member == (old @author) {
    succeeds == any part in old @parts {
      any each in part.alternatives { each.id == id }
    }
  }

  // It adds nothing, and takes away only the one that was named, for one of those three.
  claim @parts.size == (old @parts).size and every i, was in old @parts {
    (every each in @parts[i].alternatives { was.alternatives.has(each) })
      and every each in was.alternatives {
        @parts[i].alternatives.has(each)
          or (each.id == id and (member == each.author or member == @author or is_admin))
      }
  }

  for edit part in @parts {
    at = part.alternatives.find_where(alternative => alternative.id == id) else continue
    check_withdrawer(member, part.alternatives[at], @author, is_admin)
    part.alternatives.remove(at)
    return
  }

  fail error.not_found()
}

// Returns all that was left of a subtitle file, current or stale.
pub fn Post.withdraw_batch(
  edit self,
  member: Str,
  batch: Int,
  is_admin: Bool,
) -> List<Alternative> {
  claim if is_admin or member == (old @author) {
    succeeds == any part in old @parts {
      any each in part.alternatives { each.batch == batch }
    }
  }

  claim if succeeds and not is_admin and member != (old @author) {
    every part in old @parts {
      every each in part.alternatives {
        if each.batch == batch { each.author == member }
      }
    }
  }

  // It takes away all of that file, and nothing else.
  claim if succeeds {
    @version == (old @version) and @parts.size == (old @parts).size and every i, was in old @parts {
      identical(@parts[i], Part { ..was, alternatives: @parts[i].alternatives })
        and every each: Alternative {
          @parts[i].alternatives.has(each) == (was.alternatives.has(each) and each.batch != batch)
        }
    }
  }

  left = @parts.flat_map(part => part.alternatives.filter(each => each.batch == batch))
  prove every part in @parts {
    every each in part.alternatives {
      if each.batch == batch { left.has(each) }
    }
  }

  if left.is_empty() { fail error.not_found() }
  for done, cue in left {
    invariant is_admin or member == @author or every i in 0..done { left[i].author == member }

    check_withdrawer(member, cue, @author, is_admin)
  }

  new_parts = @parts.map(part => without_batch(part, batch))
  prove every i, part in new_parts {
    stale_of(part) <= stale_of(@parts[i]) and current_of(part) <= current_of(@parts[i])
  }

  prove stale_in(new_parts) <= stale_in(@parts) and current_in(new_parts) <= current_in(@parts)
  prove @parts.sum(each => each.stale_count()) == stale_in(@parts)
  prove @parts.sum(each => each.current_count()) == current_in(@parts)
  @parts = new_parts
  left
}

// Drops the cues of one subtitle file. It's a function for the sake of its last claim, which the
// prover doesn't find by itself inside a `map`.
fn without_batch(part: Part, batch: Int) -> Part {
  claim result
    == Part { ..part, alternatives: part.alternatives.filter(each => each.batch != batch) }
  claim if part.has_rising_ids() { result.has_rising_ids() }

  Part { ..part, alternatives: part.alternatives.filter(each => each.batch != batch) }
}

fn check_withdrawer(member: Str, alternative: Alternative, post_author: Str, is_admin: Bool) {
  if member != alternative.author and member != post_author and not is_admin {
    fail error.forbidden("Only its helper, the post's author or the admin can withdraw it.")
  }
}
