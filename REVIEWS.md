# Reviews

Nothing below is still open. Both bugs are fixed, and the owner has settled the questions. README.md
gives today's rules, and the limits that remain.

## 2027-01-09, of eeb7ec9

Two small bugs, both in reading a subtitle file. Below, Ann has posted a video of 10,000 ms, Cy accepts
image, video and caption, and Dee sends each file with `version=1&form=caption&complete=true`.

### Bugs

**1. A cue with mistyped times is lost in the header or a note, and counts as a pause.**

    WEBVTT
    00:01,000 --> 00:03,000
    Do not open it.

    00:04.000 --> 00:06.000
    [door creaks]

- Right: 400 `bad_subtitles`. NOTES.md says that a cue with no empty line before it is refused, "so that
  it's never lost in the header, a note or another cue". Either slip alone, the commas or the missing
  empty line, gets 400.
- Seen: 201 with `"cues":1`. `[door creaks]` covers 0 to 10000, and `Do not open it.` is nowhere. The post
  is available to Cy with nothing missing, she can mark it read, and the played file has no `[missing]`.
  The cue is also lost with `0:01.000 --> 0:03.000` for its times, or straight under a line `NOTE check`.

**2. `[missing]` after a speaker's tag closes the gap.**

    WEBVTT

    00:00.000 --> 00:10.000
    <v Ann>[missing]

- Right: 400 `bad_subtitles`, and without `complete`, the cue is skipped. NOTES.md says that a cue says
  only `[missing]` "if that's all that's left without its tags and the space around it".
- Seen: 201, with or without `complete`. Cy's only caption is `Ann: [missing]`, yet the post is available,
  she can mark it read, and the audio gap leaves the queue. README.md does say that `<v Ann>` becomes
  `Ann: `, so if the owner wants this, it's NOTES.md that's wrong.

### For the owner to decide

Each of these was seen. They follow the written rules, but could hurt a reader.

- **Should a correction make the post unread when another cue overlaps it?** A file has `[music]` from 0
  to 10000 and `Do open it.` from 4000 to 6000, and Cy marks the post read. Dee corrects the second cue
  to `Don't open it.`, and Cy's post stays read. If Dee withdraws it, the post stays available and read,
  with nothing missing.
- **Should words that say nothing close a gap?** These all do: a cue of just `<v Ann></v>`, which is
  saved as `Ann: `, or of just `&lrm;`; `[Missing]`; `[missing]` on two lines, or with an invisible
  character beside it; and a plain `[missing]` or invisible text that an older build saved.
- **Should words between `<` and `>` be dropped without warning?** The cue
  `Press <Enter> to open, x < 3 and y > 2` gets 201, and is saved as `Press  to open, x  2`.
- **Should sending a played file back add its cues again?** README.md invites it, and a reader is then
  given each of the earlier captions twice.
- **Should a member who hasn't chosen any forms get descriptions?** They get none, though those are
  text, so a described screenshot is unavailable to them.
- **Is a client's word enough for a read mark?** Bo could mark a post read that he had never fetched.
- **May two names look alike?** With `ann` taken, `аnn` (a Cyrillic а) and `ａｎｎ` can join, so their words
  would seem to be hers.

### What was tried, on the built server

Nothing else went wrong.

- 21,000 random actions against a separate model, with kills between them, comparing every reader's
  thread, the list's counts and the queue with its remedies after each.
- Odd subtitle files, JSON, queries, names, media types and ranges, and bodies that were cut short.
- Repeats with and without an idempotency key, 16 callers correcting one cue or posting one file, kills
  during corrections, and a clip replaced during its download.
- Leaving, removal, joining under a leaver's name, a correction at the quota's last byte, and data
  that the first build saved.
- A post of 120 MB as a reader gets it, and 600 clips of 2,000 cues with 64 kinds of reader. No read
  took a second.

Not tried: an upload's expiry after a day, the 20 GiB quota, and disk faults.

## 2027-01-09, a second look, of 14912e6

No new bug. The code hasn't changed since the review above, so its two bugs are still open. The people,
the clip and the query are as they are there.

### For the owner to decide

Each of these was seen. None breaks a written rule outright, but each could hurt someone.

- **How is a password changed, or an admin replaced?** No route changes one. After a restart with a new
  `ADMIN_PASSWORD`, the old one still logs in and the new one gets 401. An admin added under a new
  `ADMIN_NAME` gets 403 `outranked` for removing the first, who goes on reading and removing members.
  The way out is to log in as the first and send `DELETE /me`. That name never becomes an admin again,
  and anyone with the join code can then take it. README.md says none of this.
- **Should a correction to an optional part make the post unread?** Ann posts a text and an optional
  image. Dee describes it as `A red door.`, Bo marks the post read, and Dee corrects it to
  `A green door.` Bo's post stays read, as it would after a withdrawal, though README.md says that a
  reader who relied on the old words finds it unread.
- **Should a complete file be taken when a slip costs it words?** Each of these is valid WebVTT and gets
  201, and the post is then available to Cy:
  - `00:01.000 --> 00:03.000 Do not`, with `open it.` on the next line, is saved as `open it.`
  - A line of words that has an empty line before it and the next cue's times straight after it is taken
    for that cue's identifier, and dropped.
  - A cue timed with `->`, straight under another, becomes more of that one's words.
  - A file that was cut off in its first cue, after the `Do` of `Do not open it.`, gives the whole clip
    the caption `Do`.
- **Should captions read as they would in a player?** `It&#39;s` and `&rlm;שלום` are given to a reader
  just like that, and are played as `It&amp;#39;s` and `&amp;rlm;שלום`, so a player shows the escapes too.
  Dropping tags also runs words together: `<v Ann>Not now</v><v Bo>Go</v>` is saved as
  `Ann: Not nowBo: Go`, and `Turn<br>left` as `Turnleft`.
- **Should anyone be able to take down a leaver's file?** Once Ann has left, every member can still fetch
  a screenshot that she posted by mistake, and the admin gets 403 for replacing it. Her files count
  toward nobody's quota, so if she joins again she can upload even though she had used her 20 GiB.

### What was tried

Nothing else went wrong. The first two were scenes, and the rest ran on the built server.

- An upload's expiry: posted two seconds before it, and left unposted through three days' downtime, a
  full disk and a clock set back. Expired and replaced files left the disk, and posted ones stayed.
- Ten kinds of write on a full disk and on a failing one, each followed by a power cut.
- The 20 GiB quota at its last byte, across a restart and freed by a replacement, and 512 MiB plus a byte.
- Stored files and the journal cut short, altered or missing, a stored file behind a link, and two
  servers on one folder. Damage was refused, or the download broken off. With the whole journal gone,
  the server starts empty, and logs a warning.
- Data and sessions from the four builds that ended the tickets between the first build and this one,
  upgraded directly and through each in turn. Every reader's replies stayed the same.
- Removing 40 members in the middle of their own writes, and one during an upload, which left no file
  and no reader in the queue. Removing members with 24 odd names.
- 2,700 captions of awkward text, played and sent to another clip, which got the same lines and gaps.
- Idempotency keys reused with another query, body or member, stray fields in a part, and encoded or
  partial uploads.
- Pages cut short by their size while replies arrived, a cursor across a restart, a thread of 60,000
  posts, and one of 200 clips with 2,000 cues each. With 64 callers at once, the largest page of the
  queue took up to 16 s and some got 429, but a write wasn't held up. Alone it took under a second.

Not tried: the limit of 100,000 files, and a server that's short of memory.
