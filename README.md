# Threads Everyone Can Follow

This is an HTTP discussion service for a game studio whose testers include blind and deaf people. A post
is made of parts, such as a text, a screenshot or a clip. Anyone can add an *alternative* to a part, or
to a stretch of it, which is a description, a transcript or a caption. Each reader gets a thread in the
forms that they accept, with what's missing marked. Helpers get a queue of those gaps, and the ones that
hold up the most readers and replies come first.

NOTES.md has the rules that must always hold, and the finer points that this page leaves out. AGENTS.md
says where to start if you're changing the code.

## Running it

    stet build
    JOIN_CODE=studio-secret tmp/main

It listens on 127.0.0.1:8080 and saves in data/, unless you set `HOST`, `PORT` or `DATA`. Anyone who
has `JOIN_CODE` can join and read every thread, so choose a long one. Set `ADMIN_NAME` and
`ADMIN_PASSWORD` to add an admin, who can remove members and withdraw any alternative.

## Describing a screenshot

With a new server running, paste the examples on this page into bash, in order, in an empty folder. They
need curl 7.82 or later. The service never looks inside a picture or a clip, so a few words stand in for
each.

First Ann and Bo join, and Bo, who is blind, says which forms he accepts.

```sh
server=127.0.0.1:${PORT:-8080}
api() { curl -s -w '\n%{http_code}\n' -H "Authorization: Bearer $1" "$server$2" "${@:3}"; }
field() { sed -nE "s/.*\"$1\":\"([^\"]*)\".*/\1/p"; }
sign_up() { curl -s $server/join -d "name=$1&password=a+long+password&code=studio-secret"; }

ann=$(sign_up ann | field token) bo=$(sign_up bo | field token)
forms='["audio","description","caption"]'
api $bo /me/forms -X PUT --json '{"accepts":'$forms'}'
# Shows 204
```

Ann posts a bare screenshot. Bo can't use it or mark it read, so it goes in the helpers' queue.

```sh
echo 'not really a picture' > shot.png
shot=$(api $ann /files -H 'Content-Type: image/png' --data-binary @shot.png | field file)
image='{"kind":"image","file":"'$shot'"}'
thread=/threads/$(api $ann /threads --json '{"title":"Stuck door","parts":['$image']}' | field thread)

api $bo $thread
# Shows "available":false
# Shows "missing":[{"track":"image"}]
api $bo $thread/posts/1/read -X PUT --json '{"version":1,"shown_in":'$forms'}'
# Shows "error":"not_available"
api $ann /queue
# Shows "remedies":[{"form":"description","readers":1,"stretches":[]}]
```

Once she describes it, he can read it.

```sh
api $ann $thread/posts/1/parts/1/alternatives \
  --json '{"version":1,"form":"description","text":"The door is half inside the wall."}'
# Shows {"id":2}
api $bo $thread
# Shows "available":true
# Shows "text":"The door is half inside the wall."
api $bo $thread/posts/1/read -X PUT --json '{"version":2,"shown_in":'$forms'}'
# Shows 204
```

## Forms and parts

Everyone gets text. A reader lists which of `image`, `video` (the moving picture), `audio` (any
sound), `description`, `transcript` and `caption` they accept as well. Each track of a part has to
reach them, as it is or through alternatives that cover all of it.

| A part's `kind` | Its fields | Its tracks, and what can stand in for each |
|-|-|-|
| `text` | `text` | None |
| `image` | `file` | `image`: a description |
| `audio` | `file`, `duration_ms` | `audio`: a transcript, a caption or a description |
| `video` | `file`, `duration_ms` | `video`: a description. `audio`: a transcript or a caption |
| `silent_video` | `file`, `duration_ms` | `video`: a description |

A part is essential unless it has `"essential":false`. A stretch is `{"start_ms":0,"end_ms":900}`,
and doesn't include its end. A post's `version` goes up when a part is changed or an alternative is
added or corrected, but not when one is withdrawn. Send back the version that you were looking at when
you add an alternative or mark the post read. A mark also sends back that post's `shown_in`, which is
the forms that you accepted when you fetched it.

A post has room for 2,000 current alternatives. Replacing a part makes its alternatives stale, and the
post keeps up to 2,000 of those as well, for helpers to copy from.

## Subtitle files

A helper can send a clip's WebVTT file, of up to 1 MiB. Each cue becomes an alternative, and shows
`batch`, which is the first cue's id. Here Ann replies with a video and captions it, and Bo fetches the
captions as a file to play.

```sh
clip=$(api $ann /files -H 'Content-Type: video/webm' --data-binary 'not really a clip' | field file)
api $ann $thread/posts/1/replies --json '{"parts":[{"kind":"video","file":"'$clip'","duration_ms":9000}]}'
# Shows "post":2
post=$thread/posts/2

cat > door.vtt <<'END'
WEBVTT

00:01.000 --> 00:03.000
<v Ann>It's stuck.

00:04.000 --> 00:06.000
[door creaks]
END

api $ann "$post/parts/1/subtitles?version=1&form=caption&complete=true" \
  -H 'Content-Type: text/vtt' --data-binary @door.vtt
# Shows {"batch":2,"cues":2,"version":3}
api $bo "$post/parts/1/subtitles?form=caption"
# Shows Ann: It's stuck.
```

Only a cue's times and words are kept. `<v Ann>` becomes `Ann: `, other tags are dropped, and a cue is
cut at the clip's end. Each named or numeric character reference of HTML that ends in `;` is decoded,
once, and any other `&` is kept. A file that can't be saved gets 400 `bad_subtitles`, with the line
where its first bad block starts. A part that isn't a clip, or doesn't suit the form, gets 400
`unsuited_form`.

A file may have `-->` only between a cue's readable times, and not in its header, a note, or a cue's
identifier, settings or words. A cue is judged without the names from its speakers' tags. If it then
has nothing to read, the file is refused. If it says only `[missing]`, it's skipped, or a complete file
is refused.

The only tags are timestamps, and `b`, `i`, `u`, `c`, `v`, `lang`, `ruby` and `rt` in lower case, opening
or closing. An opening one may have classes, and only `v` and `lang` may have words after a space. Any
other `<` in a cue's words refuses the file, so write it as `&lt;`.

`complete=true` says that nothing outside the cues needs words. Each cue then also shows `covers`: its
stretch with the pause after it, and for the earliest, the pause that opens the clip. If two cues could
have a pause, the first in the file does. Availability, what's missing, read marks and the queue go by
`covers`, so withdrawing a cue opens its pauses too.

The file that you play has the part's current alternatives in that form, however they were added, by
start and then in the order that they were added, as in a thread. Each stretch that they don't cover is
a cue with no id that says `[missing]`. Those are skipped if you send the file back, or refused if you
call it complete.

## Correcting your words

Only its helper can correct an alternative. The post's version goes up by one, which is the
alternative's new id, and the old id and words are gone. Here Ann corrects her second cue, and then
withdraws the whole file.

```sh
api $ann $post/alternatives/3 -X PUT --json '{"text":"[door slams]"}'
# Shows {"id":4}
api $ann $post/subtitles/2 -X DELETE
# Shows 204
```

A corrected alternative keeps its part, form, `stretch`, `covers` and `batch`, so no gap opens, and a
stale one stays stale. In threads and played files, it also keeps its place among those that start
together. Sending the words that it already has changes nothing, and gives the same id.

Once a current alternative is corrected, a read mark for an earlier version doesn't count if the post
was shown in that alternative's form and the reader still accepts it. That holds whatever else covers
the part, and even if the alternative is later withdrawn. Sending such a mark gets 409 `changed`, or
`not_available` if the post isn't available. Correcting a stale one makes nothing unread.

The words are checked as a new alternative's are: they get 400 if they're blank, or say only
`[missing]`. They take the old words' place in your quota, and need no spare room in the post.

## Fetching part of a file

Send the file's ETag as `If-Range`, along with one `Range`. A file never changes, so one HEAD request
is enough to learn it. A `Range` by itself gets 200 and the whole file.

```sh
etag=$(api $bo /files/$clip -I | tr -d '\r' | sed -n 's/^etag: //p')
api $bo /files/$clip -H 'Range: bytes=4-9' -H "If-Range: $etag"
# Shows really
# Shows 206
```

## Routes

Send the token from /join or /login as a bearer token. Below, `…` stands for
`/threads/:thread/posts/:post`. Posts and parts are numbered from 1.
An error is `{"error":CODE,"message":TEXT}`.

| Route | Takes | Does |
|-|-|-|
| `POST /join`, `POST /login` | `name`, `password`, and to join, `code` | Returns a `token` |
| `POST /logout`, `DELETE /me` | To leave, `password` if the login is over 10 minutes old | Ends the session, or the account |
| `DELETE /members/:name` | | Removes a member, for the admin |
| `GET /me/forms`, `PUT /me/forms` | `accepts` | Shows or sets the forms that you accept |
| `POST /files`, `GET /files/:id` | The bytes, with their Content-Type | Uploads a `file`, or fetches a posted one |
| `POST /threads` | `title`, `parts` | Starts a thread |
| `GET /threads` | `?from=&limit=` | Lists threads, newest first, with your `unread` and `unavailable` counts |
| `GET /threads/:thread` | `?from=&limit=` | Returns the thread in your forms. Pass a page's `next` as `from` |
| `POST …/replies` | `parts`, and `stands_alone` if it doesn't depend on the post | Replies |
| `PUT …/parts/:part` | A part | Replaces it, for the post's author |
| `PUT …/read` | `version`, `shown_in` | Marks the post read, or gets 409 |
| `GET /queue` | `?skip=&limit=` | Lists the gaps, each with the forms and stretches that would close it |
| `GET …/source` | | Shows a helper the post's files and all its alternatives, with the stale ones apart |
| `POST …/parts/:part/alternatives` | `version`, `form`, `text`, and `stretch` if it's not for the whole part | Adds an alternative |
| `PUT …/alternatives/:id` | `text` | Corrects one, for its helper, and returns its new `id` |
| `DELETE …/alternatives/:id` | | Withdraws one, for its helper, the post's author or the admin |
| `POST …/parts/:part/subtitles` | `?version=&form=&complete=`, and a `text/vtt` file | Adds all of its cues, or none |
| `GET …/parts/:part/subtitles` | `?form=` | Returns a `text/vtt` file to play |
| `DELETE …/subtitles/:batch` | | Withdraws all that's left of a file, for the same three |

## Limits to know about

- A post has up to 20 parts. A text has up to 10,000 bytes, a title 200 characters, a clip 24 hours and
  a file 512 MiB. A page has up to 200 items.
- A member may store 100,000 files of 20 GiB in all, and 100 MB of text, where each post or alternative
  counts as 1,000 bytes more than its text. One member may use all of a post's room for alternatives.
- A read mark answers only for the forms that it lists, and not for those of the mark that it replaces.
  So if a reader marks a post again without captions, it's read even though a caption that they once
  saw has been corrected.
- A clip's duration and tracks go by its author's word, and only they can correct them.
- The queue's counts have no names, but they're exact. They change when someone joins or is removed,
  which can tell another member what that person needs.
- A slip in a subtitle file can still cost words, as when the file is cut off, has `->` for `-->`, or
  has words where a cue's identifier or settings may go.
- `[Missing]`, or `[missing]` twice, counts as words.
- Withdrawing a cue that another covers leaves the post read.
- A played file that's sent back adds its cues again.
- Names can look alike, and nobody can take down a leaver's file.
- No password can be changed, even by a restart with a new `ADMIN_PASSWORD`.

### Replacing an admin

Restart with an `ADMIN_NAME` that has never been used, and its password. One admin can't remove another,
so then log in as the old one and send `DELETE /me`. Until then the old one keeps its powers. Afterwards
its name never becomes an admin's again, and anyone with the join code can take it.

## What's proved, and what's only tested

`stet prove` checks the proofs, and `stet test --scripts` runs the tests and this page's examples. "No
route" below is proved of every route, including any that's added later. The other proofs are of the
functions that work out an answer or make a change. That a route passes those what was sent, saves their
changes and sends their answers is only tested, mostly against a plain model of the service.

**I get what I can use.** It's proved that a post in a thread is called available exactly when all of
its essential parts reach me in forms that I accept, counting a complete file's pauses, and that all of
that is then in the page. I get just the current alternatives in my forms, in order, and exactly what
I'm missing is marked. Paging, names, `waiting_on`, the list of threads, a post's source, downloads and
the refusal of words that say nothing are only tested.

**A replaced clip's words don't come back.** No route gives a part new content without making its
alternatives stale. It's proved that a correction leaves them stale, that a late one for the old clip is
refused, and that they take none of the room for new ones.

**Read means that I could use it.** No route saves my mark unless I could use that version in forms that
the mark lists and I still accept. It's proved that a thread never shows a post as read while it's
unavailable, or once a current alternative in such a form has been corrected in a later version. That
a post records a correction only when one is made is only tested.

**The queue leaves nobody out.** It's proved to have just the gaps that a helper could close for a
member, with exact counts of readers and dependent replies, and the highest score first. Ties, remedies,
that no gap is listed twice and that a leaver soon stops being counted are only tested.

**My words stay mine.** No route removes my post, lets anyone else change its parts, overwrites a posted
file, or changes an alternative under the same id. No route lets anyone else add an alternative to an
existing post in my name, or anyone but me, the post's author or the admin take mine out. It's proved
that only I can correct mine, and that it then keeps its place and opens no gap. Who counts as the admin,
that I can withdraw my own, that a part's file is kept, and that no two alternatives share a place are
only tested.

**Subtitles play as they were saved.** It's proved that a file's cues are added all together or not at
all, and that each covers only its stretch and, in a complete file, its own pauses. The cues to play are
proved to be the current alternatives, with marks on exactly what those don't cover, and nobody's words
can end a cue or start another. Reading a file, and the rest of writing one, are only tested.

**My needs are private.** No route changes another member's forms or marks. It's proved that a post as
I'm shown it, apart from `waiting_on`, doesn't depend on anyone else's. That no other reply does, apart
from the queue's counts, and that strangers and leavers are kept out, are only tested.

Races, crashes, retries, uploads, the largest inputs and the two small tables of forms in src/forms.stet
are only tested, and quotas are checked on every write. The proofs rely on the library's store and
sign-in, and say nothing of a request that panics or a read that gets an error. Nothing checks that a
description is true, that a clip has the duration and tracks that its author gave, or that a mark's
`version` and `shown_in` are the ones that the client was sent.
