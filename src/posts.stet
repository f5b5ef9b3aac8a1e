// A post, and whether it's available to a reader.
import error
import format
import json { Json }
import server/store
import ./forms { Form }
import ./parts { Content, Part, Version }

// A part as its author sends it.
pub data NewPart is Json { content: format.Flat<Content>, essential: Bool = true }

pub type NewParts = List<NewPart> where 1 <= it.size <= 20, "must have 1 to 20 parts"

// Posts are numbered from 1 within their thread, and parts within their post.
pub type Number = Int where it >= 1

// A reply depends on the post that it answers, unless its author says that it stands alone.
pub data ReplyTo { post: Number, stands_alone: Bool = false }

pub type Post {
  pub readonly author: Text,
  pub readonly posted_at: Moment,
  pub readonly reply_to: ReplyTo?,
  pub readonly version: Version,
  pub readonly parts: List<Part>,
}
  // Otherwise a bare screenshot that's marked optional would be "available" to everyone.
  claim @parts.any(part => part.is_essential)

pub Post is store.Row

pub fn Post.new(author: Str, posted_at: Moment, reply_to: ReplyTo?, listed: NewParts) -> Post {
  new_parts = listed.map(new => {
    Part { content: new.content.value, is_essential: new.essential, set_in: 1 }
  })

  if not new_parts.any(part => part.is_essential) { fail no_essential_part() }
  Post { author, posted_at, reply_to, version: 1, parts: new_parts }
}

fn no_essential_part() -> error.Error {
  error.bad_request("A post needs at least one essential part.", code: "no_essential_part")
}

pub fn Post.is_available(self, accepted: [Form]) -> Bool {
  claim result == every part in @parts {
    if part.is_essential { parts.reaches_fully(part, accepted, @version) }
  }

  @parts.all(part => not part.is_essential or part.is_covered(accepted, @version))
}
