# Threads Everyone Can Follow

An HTTP discussion service for a studio with blind and deaf testers. A post lists its parts, and
anyone can add a description, a transcript or a caption (an *alternative*) for a part or a stretch of
it. Each reader gets the thread in the forms that they accept, with what's missing marked. Helpers
get a queue of the gaps, with those that hold up the most readers and replies first.

NOTES.md has the rules that must always hold, and the finer points that this page leaves out.

## Running it

    stet build
    JOIN_CODE=studio-secret tmp/main

It listens on 127.0.0.1:8080 and saves in data/, unless you set `HOST`, `PORT` or `DATA`. Anyone who
has `JOIN_CODE` can join and read every thread, so choose a long one. Set `ADMIN_NAME` and
`ADMIN_PASSWORD` to add an admin, who can remove members and withdraw any alternative.

No password can be changed, even by a restart with a new `ADMIN_PASSWORD`. To replace an admin, restart
with an `ADMIN_NAME` that has never been used, and its password. One admin can't remove another, so
then log in as the old one and send `DELETE /me`. Until then the old one keeps its powers. Afterwards
its name never becomes an admin's again, and anyone with the join code can take it.

## An example

Ann posts a bare screenshot, shot.png, which Bo can't see.

    api() { curl -s -H "Authorization: Bearer $1" "127.0.0.1:8080$2" "${@:3}"; }
    field() { sed -E "s/.*\"$1\":\"([^\"]*)\".*/\1/"; }
    join() { curl -s 127.0.0.1:8080/join -d "name=$1&password=a+long+password&code=studio-secret"; }

    ann=$(join ann | field token) bo=$(join bo | field token)
    api $bo /me/forms -X PUT --json '{"accepts":["audio","description","transcript"]}'
    file=$(api $ann /files -H 'Content-Type: image/png' --data-binary @shot.png | field file)
    thread=/threads/$(api $ann /threads --json '{"title":"Stuck door","parts":[{"kind":"image","file":"'$file'"}]}' | field thread)

    api $bo $thread   # "available":false, and "missing":[{"track":"image"}]
    shown=$(api $bo $thread | grep -o '"shown_in":[^]]*]')
    api $bo $thread/posts/1/read -X PUT --json '{"version":1,'$shown'}'   # refused: not_available
    api $ann /queue   # one gap, which a description would close for one reader

    api $ann $thread/posts/1/parts/1/alternatives --json '{"version":1,"form":"description","text":"The door is half inside the wall."}'
    api $bo $thread   # "available":true, "version":2, and the description
    api $bo $thread/posts/1/read -X PUT --json '{"version":2,'$shown'}'

## Subtitle files

A helper can send a clip's WebVTT file, of up to 1 MiB. Each cue becomes an alternative, and shows
`batch`, the first cue's id. Here `$post` is the path of a post whose first part is a video.

    api $ann "$post/parts/1/subtitles?version=1&form=caption&complete=true" \
      -H 'Content-Type: text/vtt' --data-binary @door.vtt   # {"batch":2,"cues":3,"version":4}
    api $bo "$post/parts/1/subtitles?form=caption" > play.vtt
    api $ann $post/subtitles/2 -X DELETE

Only a cue's times and words are kept. `<v Ann>` becomes `Ann: `, other tags are dropped, and a cue is
cut at the clip's end. Each named or numeric character reference of HTML that ends in `;` is decoded,
once, and any other `&` is kept. A file that can't be saved gets 400 `bad_subtitles`, with the line
where its first bad block starts. A part that isn't a clip, or doesn't suit the form, gets 400
`unsuited_form`.

A file may have `-->` only between a cue's readable times, and not in its header, a note, or a cue's
identifier, settings or words. A cue is judged without the names from its speakers' tags. If it then
has nothing to read, the file is refused. If it says only `[missing]`, it's skipped, or a complete file
is refused.

The only tags are timestamps, and `b`, `i`, `u`, `c`, `v`, `lang`, `ruby` and `rt` in lower case, opening
or closing. An opening one may have classes, and only `v` and `lang` may have words after a space. Any
other `<` in a cue's words refuses the file, so write it as `&lt;`.

`complete=true` says that nothing outside the cues needs words. Each cue then also shows `covers`: its
stretch with the pause after it, and for the earliest, the pause that opens the clip. If two cues could
have a pause, the first in the file does. Availability, what's missing, read marks and the queue go by
`covers`, so withdrawing a cue opens its pauses too.

The file that you play has the part's current alternatives in that form, however they were added, by
start and then in the order that they were added, as in a thread. Each stretch that they don't cover is
a cue with no id that says `[missing]`. Those are skipped if you send the file back, or refused if you
call it complete.

## Correcting your words

Only its helper can correct an alternative. The post's version goes up by one, which is the
alternative's new id, and the old id and words are gone.

    api $ann $post/alternatives/3 -X PUT --json '{"text":"[door slams]"}'   # {"id":5}

It keeps its part, form, `stretch`, `covers` and `batch`, so no gap opens, and a stale one stays stale.
In threads and played files, it also keeps its place among those that start together. Sending the
words that it already has changes nothing, and gives the same id.

Once a current alternative is corrected, a read mark for an earlier version doesn't count if the post
was shown in that alternative's form and the reader still accepts it. That holds whatever else covers
the part, and even if the alternative is later withdrawn. Sending such a mark gets 409 `changed`, or
`not_available` if the post isn't available. Correcting a stale one makes nothing unread.

The words are checked as a new alternative's are: they get 400 if they're blank, or say only
`[missing]`. They take the old words' place in your quota, and need no spare room in the post.

## Fetching part of a file

Send the file's ETag as `If-Range`, along with one `Range`. A file never changes, so one HEAD request
is enough to learn it. A `Range` by itself gets 200 and the whole file.

    etag=$(api $bo /files/$file -I | tr -d '\r' | sed -n 's/^etag: //p')
    api $bo /files/$file -H 'Range: bytes=0-3' -H "If-Range: $etag"   # 206, and the first four bytes

## Forms and parts

Everyone gets text. A reader lists which of `image`, `video` (the moving picture), `audio` (any
sound), `description`, `transcript` and `caption` they accept as well. Each track of a part has to
reach them, as it is or through alternatives that cover all of it.

| A part's `kind` | Its fields | Its tracks, and what can stand in for each |
|-|-|-|
| `text` | `text` | None |
| `image` | `file` | `image`: a description |
| `audio` | `file`, `duration_ms` | `audio`: a transcript, a caption or a description |
| `video` | `file`, `duration_ms` | `video`: a description. `audio`: a transcript or a caption |
| `silent_video` | `file`, `duration_ms` | `video`: a description |

A part is essential unless it has `"essential":false`. A stretch is `{"start_ms":0,"end_ms":900}`,
and doesn't include its end. A post's `version` goes up when a part is changed or an alternative is
added or corrected, but not when one is withdrawn. Send back the version that you were looking at when
you add an alternative or mark the post read. A mark also sends back that post's `shown_in`, which is
the forms that you accepted when you fetched it.

A post has room for 2,000 current alternatives. Replacing a part makes its alternatives stale, and the
post keeps up to 2,000 of those as well, for helpers to copy from.

## Limits to know about

- A post has up to 20 parts. A text has up to 10,000 bytes, a title 200 characters, a clip 24 hours and
  a file 512 MiB. A page has up to 200 items.
- A member may store 100,000 files of 20 GiB in all, and 100 MB of text, where each post or alternative
  counts as 1,000 bytes more than its text. One member may use all of a post's room for alternatives.
- A read mark answers only for the forms that it lists, and not for those of the mark that it replaces.
  So if a reader marks a post again without captions, it's read even though a caption that they once
  saw has been corrected.
- A clip's duration and tracks go by its author's word, and only they can correct them.
- The queue's counts have no names, but they're exact. They change when someone joins or is removed,
  which can tell another member what that person needs.
- A slip in a subtitle file can still cost words: a file that's cut off, `->` for `-->`, or words where
  a cue's identifier or settings may go.
- `[Missing]`, or `[missing]` twice, counts as words.
- Withdrawing a cue that another covers leaves the post read.
- A played file that's sent back adds its cues again.
- Names can look alike, and nobody can take down a leaver's file.
- No password can be changed. "Running it" says how to replace an admin.

## Routes

Send the token from /join or /login as a bearer token. Below, `…` stands for
`/threads/:thread/posts/:post`. Posts and parts are numbered from 1.
An error is `{"error":CODE,"message":TEXT}`.

| Route | Takes | Does |
|-|-|-|
| `POST /join`, `POST /login` | `name`, `password`, and to join, `code` | Returns a `token` |
| `POST /logout`, `DELETE /me` | To leave, `password` if the login is over 10 minutes old | Ends the session, or the account |
| `DELETE /members/:name` | | Removes a member, for the admin |
| `GET /me/forms`, `PUT /me/forms` | `accepts` | Shows or sets the forms that you accept |
| `POST /files`, `GET /files/:id` | The bytes, with their Content-Type | Uploads a `file`, or fetches a posted one |
| `POST /threads` | `title`, `parts` | Starts a thread |
| `GET /threads` | `?from=&limit=` | Lists threads, newest first, with your `unread` and `unavailable` counts |
| `GET /threads/:thread` | `?from=&limit=` | Returns the thread in your forms. Pass a page's `next` as `from` |
| `POST …/replies` | `parts`, and `stands_alone` if it doesn't depend on the post | Replies |
| `PUT …/parts/:part` | A part | Replaces it, for the post's author |
| `PUT …/read` | `version`, `shown_in` | Marks the post read, or gets 409 |
| `GET /queue` | `?skip=&limit=` | Lists the gaps, each with the forms and stretches that would close it |
| `GET …/source` | | Shows a helper the post's files and all its alternatives, with the stale ones apart |
| `POST …/parts/:part/alternatives` | `version`, `form`, `text`, and `stretch` if it's not for the whole part | Adds an alternative |
| `PUT …/alternatives/:id` | `text` | Corrects one, for its helper, and returns its new `id` |
| `DELETE …/alternatives/:id` | | Withdraws one, for its helper, the post's author or the admin |
| `POST …/parts/:part/subtitles` | `?version=&form=&complete=`, and a `text/vtt` file | Adds all of its cues, or none |
| `GET …/parts/:part/subtitles` | `?form=` | Returns a `text/vtt` file to play |
| `DELETE …/subtitles/:batch` | | Withdraws all that's left of a file, for the same three |

## What's proved, and what's only tested

Proved of every route, including any that's added later, by the rules in src/state/rules.stet:
- No route removes a thread or a post, changes a post's author, or lets anyone else change its parts.
- New content leaves all of a part's earlier alternatives stale, and no reader is given one of them
  again under the same id.
- No route overwrites a posted file. That the file stays for as long as a part has it is only tested.
- No route changes an alternative or its words without a new id, or adds one to an existing post under
  someone else's name.
- Only an alternative's helper, the post's author or the admin can take it out of a post. Who counts as
  the admin is only tested.
- No route leaves a post with more than 2,000 current alternatives, or more than 2,000 stale ones.
- No route saves a read mark unless the reader could use that version of the post, in forms that it
  was shown in and that they still accept, and the post has no later correction in one of those.
- No route makes a post forget a correction, even by withdrawing the alternative.
- No route changes another member's forms or read marks.

Proved of the functions that work out a page of a thread or of the queue, or a file to play, for any
saved data. Here a cue of a complete file counts for its stretch and its pauses, as `covers` shows:
- Each post in a page goes by the caller's own forms and mark. It's called available exactly when
  every millisecond of every track of its essential parts reaches them in a form that they accept,
  and all of that is then in the page. It's never shown as read while it's unavailable, or while it
  has a correction that's newer than the mark, in a form that the mark lists and they still accept.
- A part's `missing` is exactly the milliseconds that don't reach them. Its `alternatives` are exactly
  the current ones in forms that they accept, with the words, stretch, `batch` and `covers` saved for
  each. They go by start, and then by place, which is the id that each had before it was corrected.
  Its `original` is its own file, with exactly the tracks that they accept.
- Nothing in a post depends on another member's forms or marks. That proof leaves out `waiting_on`.
- The queue has every track of an essential part that a member lacks some of, if they accept a form
  that could close it, and has nothing else. It's sorted by score, and a page skips and keeps just
  the gaps that it was asked to.
- A gap's `readers` is exactly the number of those members. Someone who leaves is counted until their
  forms are deleted, and it's only tested that this follows soon after.
- A gap's `dependent_replies` is exactly the number of replies that depend on its post, directly or
  through others. Its `version` is the post's.
- The cues to play are the part's current alternatives in that form, with their words and stretches,
  and marks on exactly the milliseconds that those don't cover. They go by start, then place.
- A cue's words are written with no empty line, CR, `<` or `>`, so they can't end it or start another.

Proved of the functions that make a change. Where one of these says that a change is taken, its route
can still refuse it for its words, its file or the member's quota:
- A new post has the parts that it was given, and no alternatives.
- A new alternative has the form, the stretch and the words that it was given. One that was written for
  a replaced clip is refused.
- An alternative that suits its part is taken exactly when the post has fewer than 2,000 current ones,
  however many are stale. New content frees all the room that the part's alternatives took.
- An author's replacement is taken whenever it leaves an essential part, and changes no other part.
- A replacement deletes alternatives only if it has new content. They're that part's, lowest id first,
  and just enough to leave the post 2,000 stale ones.
- A post takes a correction from the alternative's helper, however full it is, and from nobody else.
  The alternative gets the next id, and is otherwise as it was, current or stale, with the same place.
  So every reader is missing exactly what they were before.
- Correcting a current alternative undoes every earlier mark that lists its form, for a reader who
  accepts that. The post records no correction in any other form, and none for a stale alternative.
- A correction saves the words that it was given, deletes the old ones, and touches no others. If
  they're the same words, nothing changes.
- A withdrawal takes away no alternative but the one that it names. The admin or the post's author can
  withdraw any that the post has.
- A subtitle file's cues are taken exactly when the clip hasn't been replaced, their form suits it, and
  there's room for them all. They get the next ids in order, with their own stretches. If they're
  refused, the post is unchanged.
- Only a complete file's cues get `covers`. Each has exactly its stretch and the pauses that go to it,
  so together they cover the clip, and no pause overlaps a cue of that file. Cues can overlap each
  other, though, and withdrawing one opens no gap where another still covers it.
- Withdrawing a subtitle file takes all of its cues, and nothing else. The admin or the post's author
  can always do it, if any are left.
- A read mark is taken if the post hasn't been edited since the reader was shown it, and they could use
  it without any alternative that has since been added, corrected or withdrawn, and no later correction
  undoes it. The post is then read.

The proofs rely on the library's store and sign-in working as documented. They say nothing of a
request that panics, or of a read that gets an error in place of its page or file.

Only tested, mostly against a plain model of the service:
- That each route passes those functions what was sent, saves their changes and writes their answers
  as JSON.
- That text with nothing to read is refused, and so is an alternative that says only `[missing]`.
- Which files a part may have.
- That adding an alternative leaves the post's other alternatives alone.
- That a helper can withdraw their own alternative or file, and that a withdrawn alternative is gone.
- That a post records a correction only when one is made, and that no race, crash or bad disk shows
  half of one.
- That no two alternatives have the same place, without which a correction could still swap them.
- Reading a subtitle file: that each `-->` is a cue's, that a cue says something besides its speakers'
  names, and its tags and character references.
- That a subtitle file is saved whole or not at all through a crash or a bad disk.
- The text of a played file, that no cue is in it twice, and that each mark is as long as it can be.
- That a deleted alternative's words go with it, which frees its helper's quota, and no other's do.
- The two small tables in src/forms.stet that name each track's and alternative's form.
- That a thread's pages have every post, each post's `author`, `reply_to` and `waiting_on`, each
  part's `kind` and `duration_ms`, each alternative's `author`, the list of threads and its counts, and
  a post's source.
- That no gap is listed twice, the order of ties, and a gap's remedies.
- That strangers and leavers are kept out, and that no other reply or refusal depends on another
  member's forms or read marks, apart from the queue's counts.
- That a range with `If-Range` gives exactly its bytes, and the headers that stop a file from running
  as a page.
- Uploads and which files are deleted, requests that race, crashes and retries, and the largest inputs.
- That a write costs no more for all that its member wrote before.

Checked at run time: quotas, that a thread's posts are numbered without holes and answer earlier ones,
and that each alternative has its words.

Nothing checks that a description is true, that a clip has the duration and tracks that its author
gave, or that a read mark's `version` and `shown_in` are the ones that the client was sent.
