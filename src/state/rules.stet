// The rules that every change to the stored data has to follow, whichever route makes it.
part of state

pub State is saved_state.Stored {
  keeps_members = true
  keeps_files = true

  // A `proved require` is asked of every route only if it's in this body, and not in a helper.
  fn rules(before: State, after: State, edit tx: Tx) {
    // A new table won't compile until it's listed here.
    State {
      threads: _,
      posts: _,
      words: _,
      files: _,
      uploads: _,
      read_marks: _,
      accepted_forms: _,
    } = after

    kept_threads = tx.keeps_rule("a thread stays", threads_stay(before, after))
    proved require kept_threads

    kept_parts = tx.keeps_rule(
      "a post stays, and only its author can change a part",
      only_own_parts(before, after, tx.user_id),
    )
    proved require kept_parts

    kept_stale = tx.keeps_rule(
      "new content leaves earlier alternatives stale",
      all_edited_posts(before, after, post_changes.only_moves_on),
    )
    proved require kept_stale

    kept_alternatives = tx.keeps_rule(
      "an alternative is only added, corrected or withdrawn, by someone who may",
      only_allowed_alternatives(before, after, tx),
    )
    proved require kept_alternatives

    kept_corrections = tx.keeps_rule(
      "a correction is never forgotten",
      all_edited_posts(before, after, post_changes.keeps_corrections),
    )
    proved require kept_corrections

    kept_files = tx.keeps_rule("a posted file is never edited", same_files(before, after))
    proved require kept_files

    kept_words = tx.keeps_rule("words are saved only under a new id", same_words(before, after))
    proved require kept_words

    kept_forms = tx.keeps_rule(
      "only a member can change what they accept",
      only_own_forms(before, after, tx.user_id),
    )
    proved require kept_forms

    kept_marks = tx.keeps_rule(
      "only a member can change what they've read",
      only_own_marks(before, after, tx.user_id),
    )
    proved require kept_marks

    kept_usable = tx.keeps_rule(
      "a post is marked read only by someone who could use it",
      only_usable_marks(before, after),
    )
    proved require kept_usable

    // A request may break this one, so it has a message for the client and no proof.
    tx.guard_rule(
      "a member stays within their quota",
      after.bytes_written_by(tx.user_id) <= max_bytes_per_member,
      message: "You have written as much as one member may.",
    )
  }
}

// ## Threads and posts

// A thread's posts and their gaps are found through it.
fn threads_stay(before: State, after: State) -> Bool {
  after.threads.all_changes(before.threads, (_, _, now) => now is not none)
}

fn only_own_parts(before: State, after: State, member: Str) -> Bool {
  after.posts.all_changes(before.posts, (_, old_post, new_post) => {
    now = new_post else return false
    was = old_post else return now.author == member
    post_changes.is_same_post(was, now)
      and (was.author == member or post_changes.has_same_parts(was, now))
  })
}

// Whether each post that was edited passes this test of how it was and how it is now. A new post
// isn't tested, and one that was removed fails.
fn all_edited_posts(before: State, after: State, allows: fn(Post, Post) -> Bool) -> Bool {
  after.posts.all_changes(before.posts, (_, old_post, new_post) => {
    was = old_post else return true
    new_post is some(now) and allows(was, now)
  })
}

fn only_allowed_alternatives(before: State, after: State, tx: Tx) -> Bool {
  all_edited_posts(before, after, (was, now) => {
    post_changes.keeps_alternatives(was, now, tx.user_id, is_admin(tx))
  })
}

// ## Files and words
// Without these, a clip or its description could change behind an id that stays the same.

// Unless this is inline, the prover loses track of it in the loop that posts each part's upload.
inline fn same_files(before: State, after: State) -> Bool {
  after.files.all_changes(before.files, (_, was, now) => was is none or now is none)
}

fn same_words(before: State, after: State) -> Bool {
  after.words.all_changes(before.words, ((thread, number, id), _, now) => {
    now is none or id > (before.posts.get((thread, number))?.version else 0)
  })
}

// ## A member's forms, marks and quota

fn only_own_forms(before: State, after: State, member: Str) -> Bool {
  after.accepted_forms.all_changes(before.accepted_forms, (reader, _, _) => reader == member)
}

fn only_own_marks(before: State, after: State, member: Str) -> Bool {
  after.read_marks.all_changes(before.read_marks, ((reader, _, _), _, _) => reader == member)
}

fn only_usable_marks(before: State, after: State) -> Bool {
  after.read_marks.all_changes(before.read_marks, ((reader, thread, number), _, mark) => {
    mark is none
      or (after.posts.get((thread, number)) is some(post)
        and post.is_read(mark, after.forms_of(reader)))
  })
}

fn State.bytes_written_by(self, member: Str) -> Int {
  @posts.sum_by(it => it.bytes_by_author, member) + @words.sum_by(it => it.bytes_by_helper, member)
}
