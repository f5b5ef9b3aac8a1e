// An author replacing a part of their post.
part of posts

// Alternatives are kept, so that a helper can reuse their words, and this returns those that
// there's no room to keep. Changing only whether the part is essential leaves them current.
pub fn Post.replace_part(
  edit self,
  member: Str,
  number: Number,
  new: NewPart,
) -> List<Alternative> {
  // The author can always replace a part, so long as an essential one is left.
  claim succeeds
    == (number <= (old @parts).size
      and member == (old @author)
      and (new.essential or any i, part in old @parts { i != number - 1 and part.is_essential }))
  claim if succeeds {
    member == @author
      and @parts[number - 1].content == new.content.value
      and @parts[number - 1].is_essential == new.essential
      and every i, part in @parts { i == number - 1 or part == (old @parts)[i] }
  }

  // New content reaches nobody through what was written before it.
  claim if succeeds and (old @parts)[number - 1].content != new.content.value {
    every accepted: List<Form> { @parts[number - 1].offered(accepted).is_empty() }
  }

  // It deletes what it returns, which is the part's oldest alternatives, and just enough of them.
  claim if succeeds {
    (old @parts)[number - 1].alternatives == result + @parts[number - 1].alternatives
  }

  claim if succeeds and not result.is_empty() {
    (old @parts)[number - 1].content != new.content.value and stale_in(@parts) == 2_000
  }

  // No room is left taken by what was written for the old content.
  claim if succeeds and (old @parts)[number - 1].content != new.content.value {
    current_in(@parts) == current_in(old @parts) - current_of((old @parts)[number - 1])
  }

  index = @index_of(number)
  if member != @author {
    fail error.forbidden("Only a post's author can replace its parts.")
  }

  is_new_content = @parts[index].content != new.content.value
  if not is_new_content and @parts[index].is_essential == new.essential { return [] }

  var new_parts = @parts, deleted = List<Alternative>()
  new_parts[index].is_essential = new.essential
  if not new_parts.any(each => each.is_essential) { fail no_essential_part() }

  if is_new_content {
    new_parts[index].content = new.content.value
    new_parts[index].set_in = @version + 1
    deleted = delete_excess_stale(edit new_parts, index)
  }

  @version += 1
  @edited_in = @version
  @parts = new_parts
  deleted
}
