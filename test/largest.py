#!/usr/bin/env python3
"""Sends the built server the largest post, set of alternatives and files, and a very long thread."""
import hashlib
import http.client
import json
import os
import subprocess
import threading
import time
from concurrent.futures import ThreadPoolExecutor

LONGEST_TEXT = 10_000
WIDEST_TEXT = "a".ljust(LONGEST_TEXT, "\x01")  # JSON takes six bytes for each \x01.
LONGEST_CLIP_MS = 86_400_000
LARGEST_FILE_MIB = 512
LARGEST_SUBTITLES = 1 << 20
MOST_ALTERNATIVES = 2_000
REPLIES = int(os.environ.get("REPLIES", 10_000))
FORMS = ["image", "video", "audio", "description", "transcript", "caption"]

local = threading.local()


def send(token, method, path, body=None, headers={}, refusal=None):
    if not hasattr(local, "connection"):
        local.connection = http.client.HTTPConnection("127.0.0.1", os.environ["PORT"], timeout=60)
    signed_in = {"authorization": f"Bearer {token}"} if token else {}
    local.connection.request(method, path, body, signed_in | headers)
    response = local.connection.getresponse()
    is_expected = response.status == refusal if refusal else response.status < 300
    assert is_expected, (method, path, response.status, response.read())
    return response


def timed_send(token, method, path, *rest):
    """Returns the reply's bytes, and prints how long they took to come."""
    started = time.monotonic()
    reply = send(token, method, path, *rest).read()
    print(f"{time.monotonic() - started:.2f} s  {method} {path}")
    return reply


def call(token, method, path, body=None, is_timed=False):
    encoded = None if body is None else json.dumps(body).encode()
    request = (token, method, path, encoded, {"content-type": "application/json"})
    reply = timed_send(*request) if is_timed else send(*request).read()
    return json.loads(reply) if reply else None


def timed(token, method, path, body=None):
    return call(token, method, path, body, is_timed=True)


def join(name, accepts):
    login = {"name": name, "password": "a long password", "code": "studio-secret"}
    token = call(None, "POST", "/join", login)["token"]
    call(token, "PUT", "/me/forms", {"accepts": accepts})
    return token


def upload(token, media_type, chunks, size):
    headers = {"content-type": media_type, "content-length": size}
    return json.load(send(token, "POST", "/files", chunks, headers))["file"]


def start_thread(token, parts):
    return "/threads/" + call(token, "POST", "/threads", {"title": "A bug", "parts": parts})["thread"]


def largest_post(author):
    thread = start_thread(author, [{"kind": "text", "text": WIDEST_TEXT}] * 20)
    parts = timed(author, "GET", thread)["posts"][0]["parts"]
    assert [part["text"] for part in parts] == [WIDEST_TEXT] * 20


def largest_clip(author, reader, pool):
    chunks = [os.urandom(1 << 20)] * LARGEST_FILE_MIB
    file = upload(author, "video/webm", chunks, LARGEST_FILE_MIB << 20)
    thread = start_thread(author, [{"kind": "video", "file": file, "duration_ms": LONGEST_CLIP_MS}])

    sent, received = hashlib.md5(), hashlib.md5()
    download = send(reader, "GET", f"/files/{file}")
    for chunk in chunks:
        sent.update(chunk)
        received.update(download.read(len(chunk)))
    assert download.read() == b"" and sent.digest() == received.digest()
    last_chunk = {"range": f"bytes=-{1 << 20}", "if-range": download.getheader("etag")}
    assert send(reader, "GET", f"/files/{file}", None, last_chunk).read() == chunks[-1]

    post = f"{thread}/posts/1"

    def fill_with_captions(version, text):
        def caption(i):
            stretch = {"start_ms": i * 1000, "end_ms": i * 1000 + 999}
            body = {"version": version, "form": "caption", "text": text, "stretch": stretch}
            return call(author, "POST", f"{post}/parts/1/alternatives", body)["id"]

        return sorted(pool.map(caption, range(MOST_ALTERNATIVES)))

    def start_again(last_id):
        shorter = {"kind": "video", "file": file, "duration_ms": LONGEST_CLIP_MS - last_id}
        timed(author, "PUT", f"{post}/parts/1", shorter)
        return fill_with_captions(last_id + 1, WIDEST_TEXT)

    first = fill_with_captions(1, "a" * LONGEST_TEXT)
    part = timed(reader, "GET", thread)["posts"][0]["parts"][0]
    assert len(part["alternatives"]) == len(part["missing"]) == MOST_ALTERNATIVES
    assert timed(author, "GET", f"{post}/source")["version"] == MOST_ALTERNATIVES + 1

    second = start_again(first[-1])
    third = start_again(second[-1])  # This deletes all of the first.
    for ids in [second, third]:  # The post is full of both stale and current ones.
        for text in ["a", WIDEST_TEXT]:
            corrected = timed(author, "PUT", f"{post}/alternatives/{ids[0]}", {"text": text})
            ids[0] = corrected["id"]
        ids.sort()
    part = timed(author, "GET", f"{post}/source")["parts"][0]
    for listed, ids in [(part["stale"], second), (part["alternatives"], third)]:
        assert [(each["id"], each["text"]) for each in listed] == [(id, WIDEST_TEXT) for id in ids]


def clock(seconds):
    return f"{seconds // 3600:02}:{seconds // 60 % 60:02}:{seconds % 60:02}.000"


def largest_subtitles(author, reader, pool):
    file = upload(author, "video/webm", b"a", 1)
    thread = start_thread(author, [{"kind": "video", "file": file, "duration_ms": LONGEST_CLIP_MS}])
    post = f"{thread}/posts/1"
    subtitles = f"{post}/parts/1/subtitles"

    def send_file(text, version=1, refusal=None):
        assert len(text) <= LARGEST_SUBTITLES
        path = f"{subtitles}?version={version}&form=caption&complete=true"
        body = text.ljust(LARGEST_SUBTITLES, "\n")
        return json.loads(timed_send(author, "POST", path, body, {"content-type": "text/vtt"}, refusal))

    def play():
        return timed_send(reader, "GET", f"{subtitles}?form=caption").decode()

    # The most cues, lines, tags and escapes that a file can have.
    header, times = "WEBVTT\n", "\n00:00.000-->00:00.001\n"
    assert send_file(header + (times + "a\n") * 41_000, refusal=409)["error"] == "too_many_alternatives"
    for filler in ["\r", "a\r", "<>", "<b>", "<00:00.000>", "&", "&zz;", "&eacute;", "&#1;", "<v a>"]:
        text = header + times + filler * (1_048_000 // len(filler))
        assert send_file(text, refusal=400)["error"] == "bad_subtitles"

    # The most that can be saved, each with a pause, beside as many stale ones.
    spans = [f"{clock(2 * i + 1)} --> {clock(2 * i + 2)}" for i in range(MOST_ALTERNATIVES)]
    full = header + "".join(f"\n{span}\n{'a' * 492}\n" for span in spans)
    version = send_file(full)["version"] + 1
    call(author, "PUT", f"{post}/parts/1", {"kind": "video", "file": file, "duration_ms": 80_000_000})
    batch = send_file(full, version)["batch"]
    assert call(reader, "GET", thread)["posts"][0]["available"]
    cues = "".join(f"\n{batch + i}\n{span}\n{'a' * 492}\n" for i, span in enumerate(spans))
    assert play() == header + cues
    mark = {"version": batch + MOST_ALTERNATIVES - 1, "shown_in": FORMS}
    timed(reader, "PUT", f"{post}/read", mark)
    timed(author, "PUT", f"{post}/alternatives/{batch}", {"text": "a"})
    assert not timed(reader, "GET", thread)["posts"][0]["is_read"]
    timed(author, "DELETE", f"{post}/subtitles/{batch}")

    # An & takes five bytes to play, so this file is 100 MB.
    def caption(i):
        stretch = {"start_ms": 2 * i + 1, "end_ms": 2 * i + 2}
        body = {"version": version, "form": "caption", "text": "&" * LONGEST_TEXT, "stretch": stretch}
        call(author, "POST", f"{post}/parts/1/alternatives", body)

    list(pool.map(caption, range(MOST_ALTERNATIVES)))
    played = play()
    assert played.count("&amp;") == MOST_ALTERNATIVES * LONGEST_TEXT
    assert played.count("[missing]") == MOST_ALTERNATIVES + 1


def long_thread(authors, reader, pool, earlier_gaps):
    def sound(author):
        return {"kind": "audio", "file": upload(author, "audio/ogg", b"a", 1), "duration_ms": 5000}

    thread = start_thread(authors[0], [sound(authors[0])])

    def reply(i):
        author = authors[i % len(authors)]
        part = sound(author) if i % 5 == 0 else {"kind": "text", "text": "Me too."}
        call(author, "POST", f"{thread}/posts/{max(1, i - 1000)}/replies", {"parts": [part]})

    for first in range(0, REPLIES, 500):  # Each batch answers posts from earlier batches.
        list(pool.map(reply, range(first, first + 500)))
    assert timed(reader, "GET", f"{thread}?limit=200")["posts"][199]["waiting_on"] == 1
    assert timed(reader, "GET", "/threads")["threads"][0]["posts"] == REPLIES + 1
    queue = timed(reader, "GET", "/queue?limit=200")
    assert queue["gaps"][0]["dependent_replies"] == REPLIES
    sounds = 1 + REPLIES // 5  # The first post is one, and so is every fifth reply.
    assert queue["total"] == earlier_gaps + sounds


server = subprocess.Popen(
    [os.environ["PROGRAM"]], env=os.environ | {"JOIN_CODE": "studio-secret"}, stdout=subprocess.PIPE
)
try:
    server.stdout.readline()  # It's ready.
    with ThreadPoolExecutor(16) as pool:
        # One reader for each set of forms, which is the most work that the queue can have.
        profiles = [[form for bit, form in enumerate(FORMS) if n >> bit & 1] for n in range(64)]
        members = [join(f"member{n}", accepts) for n, accepts in enumerate(profiles)]
        deaf = members[profiles.index(["image", "video", "caption"])]
        largest_post(members[0])
        largest_clip(members[0], deaf, pool)
        largest_subtitles(members[1], deaf, pool)
        # Each of those two videos still has a gap in its picture, and one in its sound.
        long_thread(members, deaf, pool, earlier_gaps=4)
finally:
    server.terminate()
    server.wait()
