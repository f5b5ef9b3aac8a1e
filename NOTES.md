# Notes

## Open questions about the spec
None.

## What must always hold
1. I'm told that a post is available only when all of every essential part reaches me in a form that
   I accept. A clip that's described but for one millisecond isn't available. The one exception is a
   pause with no words, which counts as covered only while it belongs to a current cue of a file that
   its helper called complete.
2. I'm never given a description, transcript or caption of a clip that has since been replaced, and it
   never uses up the room that the post has for new ones.
3. A post is never read for me unless I could use it as it was shown to me, and no correction has
   since changed words that I was shown, in a form that I still accept. My mark answers only for the
   forms that it lists, and not for those of the mark that it replaces.
4. Whatever I'm missing is marked, to the millisecond, and nothing else is.
5. The file that I play has exactly the current alternatives in that form, and marks exactly what they
   don't cover. Nobody's words can add or hide a cue.
6. The helpers' queue has every gap that a helper could close for a reader, and the gap that holds
   up the most comes first.
7. Nobody else can change which forms I accept or what I've read, or see either, apart from the
   queue's nameless counts of forms.
8. Only I can replace a part of my post, or change the words that carry my name.
9. My alternative goes only when I, the post's author or the admin withdraw it, or when it's stale and
   the author's replacement pushes it past the 2,000 stale ones.
10. If I correct my words, the alternative is kept under a new id. That never opens a gap, even for a
    moment, and never changes the order in which a reader gets them.
11. A subtitle file that I send is saved whole or not at all. If it's taken, every line with `-->` in
    it was read as a cue's times.
12. A range gives me exactly those bytes of the file. I have to send `If-Range` to get one.

## Other rules

### Posts and members
- A post needs an essential part, or it would be available with nothing in it to use. An optional part
  is marked as missing, but holds up nobody and isn't queued.
- A title, a text or an alternative needs a character that isn't a space, a control character or
  invisible. Such characters around `[missing]` don't make it words.
- A reply depends on the post that it answers, and on all that that one depends on. It's available by
  its own parts, even while those aren't.
- A part's file has to be its author's own upload, with a Content-Type that suits its kind, and can be
  in only one part. A replaced file is deleted, and so is an upload that isn't posted within a day.
- A request for several ranges, or whose `If-Range` doesn't name the file, gets 200 and the whole file.
- Posts can't be deleted. When a member leaves, their posts and alternatives stay, without their name.
- Someone who was removed can join again until the join code is changed.
- A member who hasn't said what they accept gets only text.

### Alternatives
- A reader is given each current alternative in a form that they accept, even beside the original.
- Silence needs a caption, such as "[silence]", unless it's a pause of a complete file.
- Any new content makes a part's alternatives stale for good, even a corrected duration. Changing only
  whether it's essential doesn't, and sending the part as it is changes nothing.
- When new content would leave a post more than 2,000 stale alternatives, the replaced part's are
  deleted, lowest id first, until it has 2,000. The replacement is never refused for this. One that's
  deleted is gone as if withdrawn, and frees its helper's quota.
- The admin can withdraw a stale alternative too, or one whose helper and author have left, but can
  otherwise do no more to a post than any member can.
- A correction's words are checked first, so bad ones get 400 whoever sends them, and even if they're
  the words that the alternative has. Words are the same only if they're the same bytes.
- A corrected alternative goes by its new id in the source, and when stale ones are deleted.

### Subtitle files
- A file that isn't sent as `text/vtt` gets 415. Its version and form are checked before it's read,
  and room and quota after.
- Only an empty line ends a block, so a cue with no empty line before it is refused. So is one with
  words that aren't UTF-8. A block whose second line is a cue's times is a cue, even if its first line
  is `NOTE`.
- A tag has to close on its own line, before the next `<`. It can't have an empty class, and only `<v>`
  and `<lang>` can have a space, even with no words after it. Tags needn't be paired. A `<` outside a
  cue's words, as in a note, is ignored with the rest of it.
- A numeric reference is read as HTML reads it, so `&#146;` is `’`, and one for no character is U+FFFD.
  A reference that a tag splits isn't decoded. A cue's words aren't trimmed.
- A cue that says only `[missing]` is skipped even if it lies outside the clip. Speakers' names count
  toward a cue's 10,000 bytes.

### Read marks
- Fetching a thread, or playing its subtitles, marks nothing read.
- A form counts toward a mark only if the mark lists it and the reader still accepts it.
- A mark for an older version doesn't replace a newer one that still counts.
- A read post is unread again once its author edits it, or once what the reader was shown is no longer
  enough, because an alternative was withdrawn or they changed their forms.
- A correction undoes an earlier mark in its form even if the alternative was added after that mark.
  The mark counts again if the reader drops the form, and what else they were shown is enough.

### The queue
- Every member is a reader of every thread, so a gap is queued before anyone has run into it. One who
  accepts no form that could close a gap isn't counted for it, since no helper could.
- A gap's score is its readers times the posts that it holds up, which are its own post and that
  post's dependent replies. Gaps with the same score go by more readers, and then by the older post.

### Older data
- A mark that was saved with no `shown_in` counts as shown in every form.
- An alternative that was saved with nothing to read, or with just `[missing]`, counts until it's
  withdrawn or corrected.
- A correction from before posts recorded their corrections undoes a mark only where withdrawing the
  alternative would have.
- An alternative that was corrected before corrections kept their places has the place that its id
  then gave it.
