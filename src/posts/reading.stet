// Whether a post is available to a reader, and whether they've read it.
part of posts

// A post as a reader was shown it: its version, and the forms that they accepted when they fetched
// it.
pub data ReadMark { version: Version, shown_in: Forms }

// A mark used to be just a version, and went by whatever forms its reader accepts. Those still do.
pub ReadMark is store.Row {
  version = 2
  fn upgrade(take old: Version) -> ReadMark { ReadMark { version: old, shown_in: Form.all } }
}

pub fn Post.is_available(self, accepted: [Form]) -> Bool {
  claim result == every part in @parts {
    if part.is_essential { parts.reaches_fully(part, accepted, @version) }
  }

  @parts.all(part => not part.is_essential or part.is_covered(accepted, @version))
}

// Whether a reader who was shown this version could use the post as it now stands. Alternatives
// that came later don't count, since they never saw those, and nor do any that have been withdrawn.
pub fn Post.was_usable_in(self, shown: Version, accepted: [Form]) -> Bool {
  claim result
    == (@edited_in <= shown <= @version and every part in @parts {
      if part.is_essential { parts.reaches_fully(part, accepted, shown) }
    })

  @edited_in <= shown <= @version
    and @parts.all(part => not part.is_essential or part.is_covered(accepted, shown))
}

fn Post.is_corrected_since(self, shown: Version, form: Form) -> Bool {
  @corrected_in.get(form) is some(corrected) and corrected > shown
}

// A form counts only if the reader was shown the post in it, and still accepts it.
pub fn Post.is_read(self, mark: ReadMark?, accepted: [Form]) -> Bool {
  claim result
    == (mark is some(marked)
      and @was_usable_in(marked.version, forms.in_both(marked.shown_in, accepted))
      and every form: Form {
        if marked.shown_in.has(form) and accepted.has(form) {
          (@corrected_in.get(form) else 0) <= marked.version
        }
      })

  // No correction leaves a post unread for good.
  claim if mark is some(marked) and marked.version == @version and marked.shown_in == accepted {
    result == @is_available(accepted)
  }

  // No post counts as read while it's unavailable, or has content that the reader hasn't seen, or
  // if they couldn't use what they were shown.
  claim if result { @is_available(accepted) }
  claim if result {
    mark is some(marked) and every part in @parts {
      part.set_in <= marked.version
        and if part.is_essential { parts.reaches_fully(part, marked.shown_in, marked.version) }
    }
  }

  shown = mark else return false
  counted = forms.in_both(shown.shown_in, accepted)
  @was_usable_in(shown.version, counted)
    and not counted.any(form => @is_corrected_since(shown.version, form))
}
