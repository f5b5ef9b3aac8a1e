// The stored data, and each change to it. state/rules.stet has the rules that those have to follow.
part state/rules

import error
import server/attachments
import server/http { SignedIn }
import server/saved_state { Tx }
import server/store
import ./forms { Forms }
import ./gaps { Group }
import ./legible { is_legible }
import ./parts { Content, Version, Words }
import ./post_changes
import ./posts { Number, Post, ReadMark }
import ./submissions { NewAlternative, NewBatch, NewCue, NewPart, NewWords }

pub type Title = Text
  where it.char_count() <= 200 and not it.is_blank(), "must have 1 to 200 characters"

pub type NewTitle = Title where is_legible(it), "has nothing in it to read"

pub data Thread { title: Title }

pub type MediaType = Text
  where it.size <= 200
      and ["image/", "audio/", "video/"].any(family => it.lower_ascii().starts_with(family)),
    "must be an image, audio or video type"

pub data MediaFile { file: attachments.File, media_type: MediaType, uploaded_at: Moment }

// Otherwise the uploads that a member never posted would fill their quota.
const unposted_upload_lifetime = 24h

data UploadIndexes { expires: store.Due }

UploadIndexes is store.Indexes<(Text, Text), MediaFile> {
  fn add_keys(edit self, _id: (Text, Text), upload: MediaFile) {
    @expires.add(upload.uploaded_at + unposted_upload_lifetime)
  }
}

data Written { helper: Text, text: Words }

// A member's quota counts the bytes of their text, and this much more for each post or alternative.
const max_bytes_per_member = 100_000_000
const row_overhead = 1_000

pub data PostIndexes { bytes_by_author: store.Index<Text> }

pub PostIndexes is store.Indexes<(Text, Int), Post> {
  fn add_keys(edit self, _id: (Text, Int), post: Post) {
    text_size =
      post.parts.sum(part => if part.content is :text(writing) { writing.text.size } else { 0 })
    @bytes_by_author.add_amount(post.author, text_size + row_overhead)
  }
}

data WordIndexes { bytes_by_helper: store.Index<Text> }

WordIndexes is store.Indexes<(Text, Int, Int), Written> {
  fn add_keys(edit self, _id: (Text, Int, Int), written: Written) {
    @bytes_by_helper.add_amount(written.helper, written.text.size + row_overhead)
  }
}

pub type State {
  pub readonly threads: store.Table<Text, Thread> = store.Table(),

  // By thread and number.
  pub readonly posts: store.Table<(Text, Int), Post, store.InMemory, PostIndexes> = store.Table(),

  // The words of each alternative, by thread, post and id.
  words: store.Table<(Text, Int, Int), Written, store.InMemory, WordIndexes> = store.Table(),

  // An upload is kept by member and id until it's posted. It's then the file of just one part.
  uploads: store.Table<(Text, Text), MediaFile, store.InMemory, UploadIndexes> = store.Table(),
  pub readonly files: store.Table<Text, MediaFile> = store.Table(),

  // These two can reveal a disability, so they're private to this module. Marks are by member,
  // thread and post.
  accepted_forms: store.Table<Text, Forms> = store.Table(),
  read_marks: store.Table<(Text, Text, Int), ReadMark> = store.Table(),
}

pub State is store.Tables

pub const database = saved_state.Database<State>.new()

// ## Members

// Everyone who joins has role 0.
pub const admin_role = 1

fn is_admin(tx: Tx) -> Bool { tx.role >= admin_role }

// Until a member says otherwise they accept only text, so nothing is wrongly called available.
fn State.forms_of(self, member: Str) -> Forms { @accepted_forms.get(member) else [] }

pub fn State.own_forms(self, caller: SignedIn<Text>) -> Forms {
  claim if @accepted_forms.row(caller.id) is some(saved) {
    result == saved
  } else {
    result.is_empty()
  }

  @forms_of(caller.id)
}

pub fn State.set_forms(edit self, tx: Tx, accepted: Forms) {
  @accepted_forms.put(tx.user_id, forms.normalized(accepted))
}

// The two differ only in what other members accept and have read.
pub spec fn State.is_alike_for(self, other: State, member: Str) -> Bool {
  identical(other, State {
    ..self,
    accepted_forms: other.accepted_forms,
    read_marks: other.read_marks,
  })
    and identical(@accepted_forms.row(member), other.accepted_forms.row(member))
    and every thread: Text, number: Int {
      identical(
        @read_marks.row((member, thread, number)),
        other.read_marks.row((member, thread, number)),
      )
    }
}

// How many members accept each set of forms, with no names. Everyone reads every thread.
pub fn State.audience(self) -> List<Group> {
  // Each member who has listed their forms is counted in exactly one group.
  claim every member: Text {
    if @accepted_forms.row(member) is some(accepted) {
      any group in result { group.accepted == accepted and group.readers > 0 }
    }
  }

  claim every i in 0..result.size, j in 0..i { result[i].accepted != result[j].accepted }
  claim every group in result {
    group.readers == @accepted_forms.entries().count(entry => entry.1 == group.accepted)
  }

  rows = @accepted_forms.all().to_list()
  var sizes = Map<Forms, Int>()
  for done, (_, accepted) in rows {
    invariant every each: Forms {
      (sizes.get(each) else 0) == rows[..done].count(entry => entry.1 == each)
    }

    sizes.increment(accepted)
  }

  sizes.map((accepted, readers) => Group { accepted, readers: u32(readers) })
}

// Deletes a batch of what was private to a removed member, and returns whether there may be more.
// The library calls it as that member.
pub fn State.remove_member(edit self, edit tx: Tx, _member_id: Str) -> Bool {
  // A new table won't compile until it's listed here. What they wrote stays, for its readers.
  State { threads: _, posts: _, words: _, files: _, uploads: _, read_marks: _, accepted_forms: _ } =
    self
  @accepted_forms.remove(tx.user_id)
  _ = @uploads.remove_range(:under(tx.user_id), limit: 1000)
  _ = @read_marks.remove_range(:under(tx.user_id), limit: 1000)
  @uploads.count_under(tx.user_id) > 0 or @read_marks.count_under(tx.user_id) > 0
}

// ## Files

pub fn State.add_upload(edit self, tx: Tx, id: Str, take upload: MediaFile) {
  @uploads.insert((tx.user_id, id), upload)
}

pub fn State.upload_expiries(self) -> store.Times<(Text, Text)> { @uploads.times(it => it.expires) }

pub fn State.expire_upload(edit self, edit _tx: Tx, key: (Text, Text)) { @uploads.remove(key) }

fn MediaFile.check_kind(self, content: Content) {
  error.check(
    content.suits(@media_type),
    "A part's kind doesn't suit its file.",
    code: "wrong_kind",
  )
}

// Makes the upload that this content names one that every member can fetch.
fn State.post_upload(edit self, member: Str, content: Content) {
  id = content.file() else return
  upload = @uploads.get((member, id))
    else fail error.bad_request("A part needs a new upload of your own.", code: "no_such_upload")

  upload.check_kind(content)
  @uploads.remove((member, id))
  @files.insert(id, upload)
}

// ## Posts

pub fn State.add_thread(edit self, id: Str, title: NewTitle) {
  @threads.insert(id, Thread { title })
}

// Posts are never removed, so a thread's numbers have no holes.
pub fn State.add_post(edit self, thread: Str, take post: Post) -> Number {
  for part in post.parts { @post_upload(post.author, part.content) }

  number = @posts.count_under(thread) + 1
  @posts.insert((thread, number), post)
  number
}

pub fn State.post(self, thread: Str, number: Number) -> Post {
  error.found(@posts.get((thread, number)))
}

// The part may keep its file, as when only its duration was wrong. Otherwise that's deleted.
pub fn State.replace_part(
  edit self,
  tx: Tx,
  thread: Str,
  number: Number,
  part: Number,
  new: NewPart,
) {
  before = @post(thread, number)
  var post = before
  deleted = post.replace_part(tx.user_id, part, new)
  @posts.put((thread, number), post)
  for alternative in deleted { @words.remove((thread, number, alternative.id)) }

  content = new.content.value
  if before.parts[part - 1].content.file() is some(old_id) {
    if content.file() == old_id {
      kept = @files.get(old_id) else panic("a part is saved with its file")
      return kept.check_kind(content)
    }

    @files.remove(old_id)
  }

  @post_upload(tx.user_id, content)
}

// ## Alternatives

pub fn State.add_alternative(
  edit self,
  tx: Tx,
  thread: Str,
  number: Number,
  part: Number,
  new: NewAlternative,
) -> Version {
  claim if succeeds { @has_words(thread, number, result, new.text) }

  var post = @post(thread, number)
  id = post.add_alternative(tx.user_id, part, new)
  @posts.put((thread, number), post)
  @words.insert((thread, number, id), Written { helper: tx.user_id, text: new.text })
  id
}

pub fn State.add_batch(
  edit self,
  tx: Tx,
  thread: Str,
  number: Number,
  part: Number,
  new: NewBatch,
) -> Version {
  var post = @post(thread, number)
  batch = post.add_batch(tx.user_id, part, new)
  @posts.put((thread, number), post)
  @add_words(tx.user_id, thread, number, batch, new.cues)
  batch
}

fn State.add_words(
  edit self,
  helper: Str,
  thread: Str,
  number: Number,
  batch: Version,
  cues: [NewCue],
) {
  claim every i, cue in cues { @has_words(thread, number, batch + i, cue.text) }
  claim identical(self, State { ..old self, words: @words })
  claim every key: (Text, Int, Int) {
    (key.0 == thread and key.1 == number and key.2 >= batch)
      or identical(@words.row(key), (old self).words.row(key))
  }

  for i, cue in cues {
    @words.insert((thread, number, batch + i), Written { helper, text: cue.text })
  }
}

// Returns the alternative's id, which is new unless it already had these words.
pub fn State.correct_alternative(
  edit self,
  tx: Tx,
  thread: Str,
  number: Number,
  id: Int,
  text: NewWords,
) -> Version {
  claim if succeeds { @has_words(thread, number, result, text) }
  claim if succeeds {
    if (old self).has_words(thread, number, id, text) {
      result == id and identical(self, old self)
    } else {
      result != id and @words.row((thread, number, id)) is none
    }
  }

  // The saved post has the id that's returned, and nobody else's alternative has come or gone.
  claim if succeeds {
    @posts.differs_only_at(old @posts, (thread, number))
      and (old @posts).row((thread, number)) is some(was)
      and @posts.row((thread, number)) is some(now)
      and post_changes.changes_only_own(was, now, tx.user_id)
      and post_changes.keeps_corrections(was, now)
      and any part in now.parts {
        any each in part.alternatives { each.id == result and each.author == tx.user_id }
      }
  }

  // No other alternative's words change.
  claim if succeeds {
    every key: (Text, Int, Int) {
      (key.0 == thread and key.1 == number and (key.2 == id or key.2 == result))
        or identical(@words.row(key), (old self).words.row(key))
    }
  }

  // The copy is corrected even if the words are the same, since that's what refuses an unknown id,
  // or anyone but the helper. It isn't saved then, so that the post stays read.
  var post = @post(thread, number)
  new_id = post.correct_alternative(tx.user_id, id)
  if @words_of(thread, number, id) == text { return id }

  @posts.put((thread, number), post)
  @words.remove((thread, number, id))
  @words.insert((thread, number, new_id), Written { helper: tx.user_id, text })
  new_id
}

pub fn State.withdraw_alternative(edit self, tx: Tx, thread: Str, number: Number, id: Int) {
  var post = @post(thread, number)
  post.withdraw_alternative(tx.user_id, id, is_admin(tx))
  @posts.put((thread, number), post)
  @words.remove((thread, number, id))
}

pub fn State.withdraw_batch(edit self, tx: Tx, thread: Str, number: Number, batch: Int) {
  var post = @post(thread, number)
  withdrawn = post.withdraw_batch(tx.user_id, batch, is_admin(tx))
  @posts.put((thread, number), post)
  for cue in withdrawn { @words.remove((thread, number, cue.id)) }
}

pub spec fn State.has_words(self, thread: Str, number: Int, id: Int, text: Str) -> Bool {
  @words.row((thread, number, id)) is some(written) and written.text == text
}

pub fn State.words_of(self, thread: Str, number: Number, id: Version) -> Text {
  claim @has_words(thread, number, id, result)

  @words.get((thread, number, id))?.text else panic("an alternative is saved with its words")
}

// ## Read marks

pub fn State.own_read_mark(self, caller: SignedIn<Text>, thread: Str, number: Number) -> ReadMark? {
  claim result == @read_marks.row((caller.id, thread, number))

  @read_marks.get((caller.id, thread, number))
}

pub fn State.mark_read(edit self, tx: Tx, thread: Str, number: Number, mark: ReadMark) {
  // A mark is taken exactly when it counts, and the post is then read.
  claim succeeds
    == ((old self).posts.row((thread, number)) is some(post)
      and post.is_read(mark, (old self).forms_of(tx.user_id)))
  claim if succeeds {
    @posts.row((thread, number)) is some(post)
      and post.is_read(@read_marks.row((tx.user_id, thread, number)), @forms_of(tx.user_id))
  }

  (post, accepted) = (@post(thread, number), @forms_of(tx.user_id))
  if not post.is_read(mark, accepted) {
    if not post.is_available(accepted) {
      fail error.conflict("The post isn't available to you yet.", code: "not_available")
    }

    fail error.conflict("Fetch the post again, to get it in a form you can use.", code: "changed")
  }

  // A late request from another device mustn't undo a newer mark that still counts.
  key = (tx.user_id, thread, number)
  if @read_marks.get(key) is some(saved)
      and saved.version > mark.version
      and post.is_read(saved, accepted) {
    return
  }

  @read_marks.put(key, mark)
}
