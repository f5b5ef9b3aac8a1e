// Tests of a post's room for 2,000 current alternatives and 2,000 stale ones.
import json
import server/scenarios { Reply, TestClient }
import ./scenes { optional, restart, sound, start_thread, video, with_server }
import ./studio { Studio }

// Adds the nth three seconds of captions.
fn caption(helper: TestClient, part: Str, version: Int, n: Int) -> Reply {
  body = scenes.alternative(version, "caption", "line {n}", (n * 3000, (n + 1) * 3000))
  helper.post("{part}/alternatives", body)
}

// Adds captions end to end from 0, and expects them to get these ids.
fn add_captions(helper: TestClient, part: Str, first_id: Int, last_id: Int) {
  for n, id in ids(first_id, last_id) {
    reply = caption(helper, part, first_id - 1, n)
    expect reply.status() == 201 and reply.int_at("id") == id
  }
}

fn ids(first: Int, last: Int) -> List<Int> { List.filled_by(last - first + 1, i => first + i) }

// The ids in one of the lists that a post's source has for a part.
fn listed(helper: TestClient, post: Str, part: Int, list: Str) -> List<Int> {
  source = json.parse(helper.get("{post}/source").body)
  source.at("parts").item(part - 1).at(list).items().map(each => each.at("id").int())
}

test "a replaced clip's captions leave room for new ones, and the latest 2,000 are kept"
    with scenarios {
  set_time_limit(5m)
  with_server(() => {
    Studio { ann, cy, dee, thread, .. } = Studio(4_000_000)
    (post, part) = ("{thread}/posts/1", "{thread}/posts/1/parts/1")
    add_captions(dee, part, 2, 1201)
    expect ann.put(part, video(ann, 3_600_000)).status() == 204
    add_captions(dee, part, 1203, 2402)
    expect cy.get(thread).json_at("posts.0.available") == "true"
    expect listed(dee, post, 1, "alternatives") == ids(1203, 2402)
    expect listed(dee, post, 1, "stale") == ids(2, 1201)

    add_captions(dee, part, 2403, 3202)
    refused = caption(dee, part, 3202, 0)
    expect refused.status() == 409 and refused.text_at("error") == "too_many_alternatives"
    expect ann.put(part, video(ann, 3_600_000)).status() == 204
    expect listed(dee, post, 1, "alternatives").is_empty()
    expect listed(dee, post, 1, "stale") == ids(1203, 3202)

    restart()
    expect listed(dee, post, 1, "alternatives").is_empty()
    expect listed(dee, post, 1, "stale") == ids(1203, 3202)
    expect dee.delete("{post}/alternatives/2").status() == 404
    add_captions(dee, part, 3204, 3204)
  })
}

test "only new content deletes stale alternatives, and only its own part's" with scenarios {
  set_time_limit(5m)
  with_server(() => {
    Studio { ann, dee, .. } = Studio()
    second = sound(ann, 5_000_000)
    post = "{start_thread(ann, [sound(ann, 5_000_000), second])}/posts/1"
    add_captions(dee, "{post}/parts/1", 2, 1501)
    expect ann.put("{post}/parts/1", sound(ann, 1000)).status() == 204
    add_captions(dee, "{post}/parts/2", 1503, 2202)

    expect ann.put("{post}/parts/2", optional(second)).status() == 204
    expect listed(dee, post, 1, "stale") == ids(2, 1501)
    expect listed(dee, post, 2, "alternatives") == ids(1503, 2202)

    expect ann.put("{post}/parts/2", sound(ann, 1000)).status() == 204
    expect listed(dee, post, 1, "stale") == ids(2, 1501)
    expect listed(dee, post, 2, "stale") == ids(1703, 2202)
  })
}
