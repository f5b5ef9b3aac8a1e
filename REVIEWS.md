# Reviews

## 2027-01-09, of eeb7ec9

Two small bugs, both in reading a subtitle file. Below, Ann has posted a video of 10,000 ms, Cy accepts
image, video and caption, and Dee sends each file with `version=1&form=caption&complete=true`.

### Bugs

**1. A cue with mistyped times is lost in the header or a note, and counts as a pause.**

    WEBVTT
    00:01,000 --> 00:03,000
    Do not open it.

    00:04.000 --> 00:06.000
    [door creaks]

- Right: 400 `bad_subtitles`. NOTES.md says that a cue with no empty line before it is refused, "so that
  it's never lost in the header, a note or another cue". Either slip alone, the commas or the missing
  empty line, gets 400.
- Seen: 201 with `"cues":1`. `[door creaks]` covers 0 to 10000, and `Do not open it.` is nowhere. The post
  is available to Cy with nothing missing, she can mark it read, and the played file has no `[missing]`.
  The cue is also lost with `0:01.000 --> 0:03.000` for its times, or straight under a line `NOTE check`.

**2. `[missing]` after a speaker's tag closes the gap.**

    WEBVTT

    00:00.000 --> 00:10.000
    <v Ann>[missing]

- Right: 400 `bad_subtitles`, and without `complete`, the cue is skipped. NOTES.md says that a cue says
  only `[missing]` "if that's all that's left without its tags and the space around it".
- Seen: 201, with or without `complete`. Cy's only caption is `Ann: [missing]`, yet the post is available,
  she can mark it read, and the audio gap leaves the queue. README.md does say that `<v Ann>` becomes
  `Ann: `, so if the owner wants this, it's NOTES.md that's wrong.

### For the owner to decide

Each of these was seen. They follow the written rules, but could hurt a reader.

- **Should a correction make the post unread when another cue overlaps it?** A file has `[music]` from 0
  to 10000 and `Do open it.` from 4000 to 6000, and Cy marks the post read. Dee corrects the second cue
  to `Don't open it.`, and Cy's post stays read. If Dee withdraws it, the post stays available and read,
  with nothing missing.
- **Should words that say nothing close a gap?** These all do: a cue of just `<v Ann></v>`, which is
  saved as `Ann: `, or of just `&lrm;`; `[Missing]`; `[missing]` on two lines, or with an invisible
  character beside it; and a plain `[missing]` or invisible text that an older build saved.
- **Should words between `<` and `>` be dropped without warning?** The cue
  `Press <Enter> to open, x < 3 and y > 2` gets 201, and is saved as `Press  to open, x  2`.
- **Should sending a played file back add its cues again?** README.md invites it, and a reader is then
  given each of the earlier captions twice.
- **Should a member who hasn't chosen any forms get descriptions?** They get none, though those are
  text, so a described screenshot is unavailable to them.
- **Is a client's word enough for a read mark?** Bo could mark a post read that he had never fetched.
- **May two names look alike?** With `ann` taken, `аnn` (a Cyrillic а) and `ａｎｎ` can join, so their words
  would seem to be hers.

### What was tried, on the built server

Nothing else went wrong.

- 21,000 random actions against a separate model, with kills between them, comparing every reader's
  thread, the list's counts and the queue with its remedies after each.
- Odd subtitle files, JSON, queries, names, media types and ranges, and bodies that were cut short.
- Repeats with and without an idempotency key, 16 callers correcting one cue or posting one file, kills
  during corrections, and a clip replaced during its download.
- Leaving, removal, joining under a leaver's name, a correction at the quota's last byte, and data
  that the first build saved.
- A post of 120 MB as a reader gets it, and 600 clips of 2,000 cues with 64 kinds of reader. No read
  took a second.

Not tried: an upload's expiry after a day, the 20 GiB quota, and disk faults.
