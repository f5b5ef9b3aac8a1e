# Notes

## Open questions about the spec
- Rule 17 goes by the forms in a reader's latest mark, since a fetch is never recorded. So if they mark
  the post again without captions, from an older screen or while they've turned captions off, it's read
  though a caption that they once saw has been corrected. Should a new mark also answer for the forms
  of the one that it replaces?

## What must always hold
1. I'm told that a post is available only when all of every essential part reaches me in a form that
   I accept. A clip that's described but for one millisecond isn't available. Rule 12 has the one
   exception.
2. I'm never given a description, transcript or caption of a clip that has since been replaced.
3. A post is never marked read for me unless I could use it as it was shown to me.
4. Whatever I'm missing is marked, to the millisecond, and nothing else is.
5. The helpers' queue has every gap that a helper could close for a reader, and the gap that holds
   up the most comes first.
6. Nobody else can change which forms I accept or what I've read, or see either, apart from the
   queue's nameless counts of forms.
7. Only I can replace a part of my post.
8. A range gives me exactly those bytes of the file. I have to send `If-Range` to get one.
9. My alternative goes only when I, the post's author or the admin withdraw it, or when it's stale and
   the author's replacement pushes it past the 2,000 stale ones. If I correct it, it's kept under a
   new id.
10. What was written for a replaced clip never uses up the room that a post has for new captions.
11. A subtitle file that I send is saved whole or not at all.
12. A pause that has no words counts as covered only while it belongs to a current cue of a file that
    its helper called complete.
13. The file that I play has exactly the current alternatives in that form, and marks exactly what they
    don't cover. Nobody's words can add or hide a cue.
14. Correcting my words never opens a gap, even for a moment.
15. Nobody else can change the words that carry my name.
16. If my file is taken, every line with `-->` in it was read as a cue's times.
17. A post is never read for me while a correction has changed words that I was shown, in a form that I
    still accept.
18. Correcting my words never changes the order in which a reader gets them.

## Other rules
- Every member is a reader of every thread, so a gap is queued before anyone has run into it.
- A member who hasn't said what they accept gets only text.
- A reader who accepts no form that could close a gap isn't counted for it, since no helper could.
- An optional part is marked as missing, but holds up nobody and isn't queued.
- A post needs an essential part, or it would be available with nothing in it to use.
- A title, a text or an alternative needs a character that isn't a space, a control character or
  invisible. An alternative's words also can't be just `[missing]`, with or without such characters
  around it. One that was saved before these rules counts until it's withdrawn or corrected.
- A correction's words are checked first, so bad ones get 400 whoever sends them, and even if they're
  the words that the alternative has. Words are the same only if they're the same bytes.
- A corrected alternative goes by its new id in the source, and when stale ones are deleted. One that
  was corrected before rule 18 keeps the place that its id then gave it.
- Silence needs a caption, such as "[silence]", since the service can't tell it from a skipped line.
  The one exception is the pauses of a subtitle file that's called complete.
- A clip's duration and tracks go by its author's word, and only they can correct them.
- A gap's score is its readers times the posts that it holds up, which are its own post and that
  post's dependent replies.
- The queue's nameless counts are exact, even though they change when someone joins or is removed,
  which can tell another member what that person needs.
- Gaps with the same score go by more readers, and then by the older post.
- A reply is available by its own parts, even while the post that it answers isn't.
- A reply depends on the post that it answers, and on all that that one depends on.
- A reader is given each current alternative in a form that they accept, even beside the original.
- Any new content makes a part's alternatives stale, even a corrected duration. Changing only whether
  it's essential doesn't, and sending the part as it is changes nothing.
- A stale alternative never counts again. Its helper can correct it like any other, and it stays stale
  under its new id. A helper can copy its words into a new one.
- A post keeps up to 2,000 stale alternatives. When new content would leave it more, the replaced
  part's are deleted, lowest id first, until it has 2,000. Other parts keep theirs, and the replacement
  is never refused for this. One that's deleted is gone as if withdrawn, and frees its helper's quota.
- The admin can withdraw any alternative, current or stale, whether or not its helper and the post's
  author are still members. Otherwise they can do no more to a post than any member can.
- One member may use all of a post's 2,000 current alternatives, since its author or the admin can
  withdraw them.
- A subtitle file that isn't sent as `text/vtt` gets 415. Its version and form are checked before it's
  read, and room and quota after.
- Only an empty line ends a block of a subtitle file. A cue with no empty line before it is refused, so
  that it's never lost in the header, a note or another cue. So is one with words that aren't UTF-8. A
  block whose second line is a cue's times is a cue, even if its first line is `NOTE`.
- A tag has to close on its own line, before the next `<`. It can't have an empty class, and only `<v>`
  and `<lang>` can have a space, even with no words after it. Tags needn't be paired. A `<` outside a
  cue's words, as in a note, is ignored with the rest of it.
- A numeric reference is read as HTML reads it, so `&#146;` is `’`, and one for no character is U+FFFD.
  A reference that a tag splits isn't decoded. A cue's words aren't trimmed.
- A cue that says only `[missing]` is skipped even if it lies outside the clip. Speakers' names count
  toward a cue's 10,000 bytes.
- Fetching a thread, or playing its subtitles, marks nothing read.
- A form counts toward a read mark only if the post was shown in it and the reader still accepts it.
  A mark from before marks had `shown_in` counts as shown in every form.
- A mark for an older version doesn't replace a newer one that still counts.
- A read post is unread again once its author edits it, or once what the reader was shown is no longer
  enough, because an alternative was withdrawn or they changed their forms.
- A correction undoes an earlier mark in its form even if the alternative was added after that mark.
  The mark counts again if the reader drops the form, and what else they were shown is enough.
- A correction from before rule 17 undoes a mark only where withdrawing the alternative would have.
- A part's file has to be its author's own upload, with a Content-Type that suits its kind, and can be
  in only one part. A replaced file is deleted.
- A request for several ranges, or with no `If-Range` that names the file, gets 200 and the whole file.
- An upload that isn't posted within a day is deleted.
- Posts can't be deleted. When a member leaves, their posts and alternatives stay, without their name.
- Someone who was removed can join again until the join code is changed.
- A post has up to 20 parts and 2,000 current alternatives. A text has up to 10,000 bytes, a
  title 200 characters, a clip 24 hours and a file 512 MiB. A page has up to 200 items.
- A member may store 100,000 files of 20 GiB in all, and 100 MB of text, where each post or
  alternative counts as 1,000 bytes more than its text.
