// A post, and what always holds of one. Only this module can change a post, and posts/ has a file
// for each job.
part posts/reading, posts/room, posts/replacing, posts/adding, posts/correcting, posts/withdrawing

import error
import server/store
import ./forms { AlternativeForm, Form, Forms, Track }
import ./parts { Alternative, Content, Part, Version }
import ./post_changes
import ./stretches { Length, Stretch }
import ./submissions { NewAlternative, NewBatch, NewPart, NewParts }

// Posts are numbered from 1 within their thread, and parts within their post.
pub type Number = Int where it >= 1

// A reply depends on the post that it answers, unless its author says that it stands alone.
pub data ReplyTo { post: Number, stands_alone: Bool = false }

pub type Post {
  pub readonly author: Text,
  pub readonly posted_at: Moment,
  pub readonly reply_to: ReplyTo?,
  pub readonly version: Version,
  pub readonly edited_in: Version,  // the version in which its author last changed it
  pub readonly parts: List<Part>,

  // The version in which a current alternative of each form was last corrected. It's kept here
  // because it has to outlast the alternative.
  pub readonly corrected_in: Map<Form, Version> = Map(),
}
  // Otherwise a bare screenshot that's marked optional would be "available" to everyone.
  claim @parts.any(part => part.is_essential)
  claim @edited_in <= @version
  claim every _, corrected in @corrected_in { corrected <= @version }
  claim every part in @parts {
    part.set_in <= @edited_in
      and every alternative in part.alternatives { alternative.id <= @version }
  }

  claim every part in @parts { part.has_rising_ids() }
  claim @parts.sum(part => part.stale_count()) <= 2_000
  claim @parts.sum(part => part.current_count()) <= 2_000

pub Post is store.Row

pub fn Post.new(author: Str, posted_at: Moment, reply_to: ReplyTo?, listed: NewParts) -> Post {
  claim succeeds == listed.any(new => new.essential)
  claim if succeeds {
    result.parts.size == listed.size and every i, part in result.parts {
      part.content == listed[i].content.value
        and part.is_essential == listed[i].essential
        and part.alternatives.is_empty()
    }
  }

  new_parts = listed.map(new => {
    Part { content: new.content.value, is_essential: new.essential, set_in: 1 }
  })

  if not new_parts.any(part => part.is_essential) { fail no_essential_part() }
  Post { author, posted_at, reply_to, version: 1, edited_in: 1, parts: new_parts }
}

fn no_essential_part() -> error.Error {
  error.bad_request("A post needs at least one essential part.", code: "no_essential_part")
}

pub fn Post.depends_on(self) -> Number? {
  reply_to = try @reply_to
  if reply_to.stands_alone { none } else { reply_to.post }
}

pub fn Post.index_of(self, part: Number) -> Size {
  if part > @parts.size { fail error.not_found() }
  part - 1
}
