// How a saved post may change. `State.rules` holds every route to these, so on purpose they call
// none of the methods that make the changes.
import ./forms { Form, Forms }
import ./parts { Alternative, Part }
import ./posts { Post }

// Otherwise a member could take a post over, and then change it as its author.
pub fn is_same_post(was: Post, now: Post) -> Bool {
  now.author == was.author and now.posted_at == was.posted_at and now.reply_to == was.reply_to
}

// Whether nothing has changed but the alternatives.
pub fn has_same_parts(was: Post, now: Post) -> Bool {
  now.parts.size == was.parts.size and every i in 0..was.parts.size {
    now.parts[i].content == was.parts[i].content
      and now.parts[i].is_essential == was.parts[i].is_essential
      and now.parts[i].set_in == was.parts[i].set_in
  }
}

// Versions only go up, and new content gets one that no earlier alternative or read mark can have.
pub fn only_moves_on(was: Post, now: Post) -> Bool {
  now.version >= was.version and now.parts.size == was.parts.size and every i in 0..was.parts.size {
    now.parts[i].set_in >= was.parts[i].set_in
      and (now.parts[i].content == was.parts[i].content or now.parts[i].set_in > was.version)
  }
}

// Otherwise a mark that a correction undid would count again, as when the alternative is withdrawn.
pub fn keeps_corrections(was: Post, now: Post) -> Bool {
  Form.all.all(form => (now.corrected_in.get(form) else 0) >= (was.corrected_in.get(form) else 0))
}

// An alternative that comes is the member's own and has a new id. Only its helper, the post's
// author or the admin takes one away. A correction counts as both, so nothing changes under the
// same id, and nobody else can make one in the helper's name.
pub fn keeps_alternatives(was: Post, now: Post, member: Str, is_admin: Bool) -> Bool {
  claim if changes_only_own(was, now, member) { result }

  now.parts.size == was.parts.size and every i in 0..was.parts.size {
    only_in(now.parts[i], was.parts[i])
        .all(added => added.author == member and added.id > was.version)
      and only_in(was.parts[i], now.parts[i])
        .all(gone => gone.author == member or was.author == member or is_admin)
  }
}

// Every alternative that has come or gone is the member's own, and one that has come has a new id.
pub spec fn changes_only_own(was: Post, now: Post, member: Str) -> Bool {
  now.parts.size == was.parts.size and every i, part in was.parts {
    (every each in now.parts[i].alternatives {
      part.alternatives.has(each) or (each.author == member and each.id > was.version)
    })
      and every each in part.alternatives {
        now.parts[i].alternatives.has(each) or each.author == member
      }
  }
}

fn only_in(part: Part, other: Part) -> List<Alternative> {
  claim every alternative: Alternative {
    result.has(alternative)
      == (part.alternatives.has(alternative) and not other.alternatives.has(alternative))
  }

  others = Set.of(other.alternatives)
  part.alternatives.filter(alternative => not others.has(alternative))
}

// Take any history of a post, in which a part got new content at some step. From then on, no reader
// is given an alternative that the post had before that step, even if the old content comes back.
pub proof fn stale_for_good(history: [Post], earlier: Int, step: Int, later: Int, part: Int) {
  require every i in 1..history.size { only_moves_on(history[i - 1], history[i]) }
  require 0 <= earlier < step <= later < history.size
  require 0 <= part < min(history[step - 1].parts.size, history[step].parts.size)
  require history[step].parts[part].content != history[step - 1].parts[part].content

  claim every accepted: Forms, given: Alternative {
    if history[later].parts[part].offered(accepted).has(given) {
      history[earlier].parts.all(each => not each.alternatives.has(given))
    }
  }

  // The step gave the content a version past every earlier id, and that version never goes down.
  moves_on_between(history, earlier, step - 1)
  moves_on_between(history, step, later)
}

proof fn moves_on_between(history: [Post], from: Int, to: Int) {
  require every i in 1..history.size { only_moves_on(history[i - 1], history[i]) }
  require 0 <= from <= to < history.size
  claim only_moves_on(history[from], history[to])
  decreases to - from

  if from < to { moves_on_between(history, from, to - 1) }
}
