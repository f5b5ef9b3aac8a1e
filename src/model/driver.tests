// Does each action on the server and in the model, and checks the server's reply to it.
import json
import server/scenarios { Reply, TestClient }
import /src/scenes { restart }
import ./actions { Action, cue_spans, lengths_ms, Plan, profiles, Small, spans, Spot, Wording }
import ./fetching { fetch_posts }
import ./world {
  covers_of, instants_of, ModelAlternative, ModelForm, ModelPart, ModelPost, ModelThread, Reader,
  Sight, times_of, tracks_of, World,
}

// Starts with three readers, who have all seen one post.
pub fn new_world(first: [Plan]) -> World {
  var world = World {
    readers: List.filled_by(3, i => Reader {
      client: scenes.reader("reader{i}", json.encode(profiles[i])),
      accepts: profiles[i],
    }),
    admin: scenes.log_in("admin"),
  }

  world.start(0, first)
  for who in 0..world.readers.size { world.look(who) }
  world
}

pub fn act(edit world: World, action: Action) {
  world.steps += 1
  members = world.readers.size
  match action {
    :start(who, plans) => world.start(who % members, plans)
    :reply(who, pick, plans, stands_alone) =>
      world.reply(who % members, pick % world.posts.size, plans, stands_alone)
    :help(who, spot, form, span) => {
      world.look(who % members)
      world.help(who % members, spot, form, spans[span])
    }
    :help_late(who, spot, form) => world.help(who % members, spot, form, none)
    :withdraw(who, spot, pick) => world.withdraw(who.map(each => each % members), spot, pick)
    :correct(who, spot, pick, wording) =>
      world.correct(who.map(each => each % members), spot, pick, wording)
    :send_file(who, spot, form, cues, is_complete) =>
      world.send_file(who % members, spot, form, cues.map(cue => cue_spans[cue]), is_complete)
    :withdraw_file(who, spot, pick) =>
      world.withdraw_file(who.map(each => each % members), spot, pick)
    :replace(spot, plan) => world.replace(world.posts[spot.among(world.posts).0].author, spot, plan)
    :set_essential(spot, is_essential) => {
      (index, at) = spot.among(world.posts)
      world.put_part(world.posts[index].author, spot, ModelPart {
        ..world.posts[index].parts[at],
        is_essential,
      })
    }
    :try_replacing(who, spot, plan) => world.replace(who % members, spot, plan)
    :look(who) => world.look(who % members)
    :mark(who, pick) => world.mark(who % members, pick)
    :accept(who, profile) => {
      edit reader = world.readers[who % members]
      reader.accepts = profiles[profile]
      scenes.accept(reader.client, json.encode(reader.accepts))
    }
    :crash => restart()
  }
}

// Returns the indexes of a post and of one of its parts.
fn Spot.among(self, posts: [ModelPost]) -> (Int, Int) {
  index = @post % posts.size
  (index, @part % posts[index].parts.size)
}

fn World.new_part(self, author: Int, plan: Plan) -> ModelPart {
  client = @readers[author].client
  content = match plan.kind {
    :text => "step {@steps}"
    :image => scenes.upload(client, "image/png")
    :audio => scenes.upload(client, "audio/ogg")
    :video | :silent_video => scenes.upload(client, "video/webm")
  }

  duration_ms = if plan.kind is :text | :image { none } else { some(lengths_ms[plan.length]) }
  ModelPart { kind: plan.kind, content, duration_ms, is_essential: plan.is_essential }
}

fn ModelPart.body(self) -> Text {
  body = json.object()
    .put("kind", @kind.name)
    .put("essential", @is_essential)
    .put(if @kind is :text { "text" } else { "file" }, @content)
  if @duration_ms is some(ms) { body.put("duration_ms", ms).finish() } else { body.finish() }
}

// Returns none if the post is refused, as it must be if no part is essential.
fn World.send_post(self, author: Int, path: Str, field: Str, parts: [ModelPart]) -> Reply? {
  scenarios.wait(1ms)  // so that no two posts are equally old
  listed = parts.map(part => part.body()).join(",")
  reply = @readers[author].client.post(path, "\{{field},\"parts\":[{listed}]}")
  is_valid = parts.any(part => part.is_essential)
  expect reply.status() == if is_valid { 201 } else { 400 }
  if is_valid { reply } else { none }
}

fn World.start(edit self, author: Int, plans: [Plan]) {
  (title, parts) = ("Bug {@steps}", plans.map(plan => @new_part(author, plan)))
  reply = @send_post(author, "/threads", "\"title\":\"{title}\"", parts) else return
  thread = ModelThread { id: reply.text_at("thread"), title }
  @posts.push(ModelPost { thread, number: 1, author, parts })
}

fn World.reply(edit self, author: Int, to: Int, plans: [Plan], stands_alone: Bool) {
  (answered, parts) = (@posts[to], plans.map(plan => @new_part(author, plan)))
  reply =
    @send_post(author, "{@path(to)}/replies", "\"stands_alone\":{stands_alone}", parts) else return
  number = @indexes_in(answered.thread).size + 1
  expect reply.int_at("post") == number
  @posts.push(ModelPost {
    thread: answered.thread,
    number,
    author,
    reply_to: answered.number,
    parent: if stands_alone { none } else { to },
    parts,
  })
}

fn World.replace(edit self, who: Int, spot: Spot, plan: Plan) {
  (index, at) = spot.among(@posts)
  was = @posts[index].parts[at]
  stale = (was.stale + was.current).sorted_by(each => each.id)
  @put_part(who, spot, ModelPart { ..@new_part(who, plan), stale })
}

fn World.put_part(edit self, who: Int, spot: Spot, part: ModelPart) {
  (index, at) = spot.among(@posts)
  var post = copy @posts[index]
  if post.parts[at] != part { post.edits += 1 }
  post.parts[at] = part
  while post.parts.sum(each => each.stale.size) > 2_000 {
    edit stale = post.parts[at].stale
    stale.remove(stale.find_min_by(each => each.id) else panic("the part has a stale alternative"))
  }

  is_valid = post.parts.any(each => each.is_essential)
  expected = if who != post.author { 403 } else if is_valid { 204 } else { 400 }
  expect @readers[who].client.put("{@path(index)}/parts/{at + 1}", part.body()).status() == expected
  if expected == 204 { @posts[index] = post }
}

fn World.help(edit self, who: Int, spot: Spot, form: ModelForm, span: (Int, Int)?) {
  helper = @readers[who]
  (index, at) = spot.among(helper.screen.map(sight => sight.post))
  (sight, part) = (helper.screen[index], @posts[index].parts[at])
  stretch = if part.duration_ms is none { none } else { span }
  words = "words of step {@steps}"
  body = scenes.alternative(sight.version, form.name, words, stretch)
  reply = helper.client.post("{@path(index)}/parts/{at + 1}/alternatives", body)

  is_replaced = sight.post.parts[at].content != part.content
  suits = tracks_of(part.kind).any(((_, forms)) => forms.has(form))
  fits = instants_of(stretch).all(ms => instants_of(part.whole()).has(ms))
  is_full = @posts[index].parts.sum(each => each.current.size) >= 2_000
  expected = if is_replaced {
    409
  } else if not (suits and fits) {
    400
  } else if is_full {
    409
  } else {
    201
  }

  expect reply.status() == expected
  if expected == 201 {
    alternative = ModelAlternative {
      id: reply.int_at("id"),
      helper: who,
      form,
      stretch: stretch else part.whole(),
      words,
    }

    @posts[index].parts[at].current.push(alternative)
  }
}

// Returns one of the part's alternatives, current or stale, if it has any.
fn ModelPart.pick(self, pick: Small) -> ModelAlternative? {
  all = @current + @stale
  if all.is_empty() { none } else { all[pick % all.size] }
}

// None is the admin.
fn World.client_of(self, who: Int?) -> TestClient {
  if who is some(member) { @readers[member].client } else { @admin }
}

fn World.withdraw(edit self, who: Int?, spot: Spot, pick: Small) {
  (index, at) = spot.among(@posts)
  alternative = @posts[index].parts[at].pick(pick) else return
  (client, is_allowed) = (@client_of(who), @posts[index].lets_withdraw(who, alternative))
  reply = client.delete("{@path(index)}/alternatives/{alternative.id}")
  expect reply.status() == if is_allowed { 204 } else { 403 }
  if is_allowed { @posts[index].parts[at].remove(each => each == alternative) }
}

fn World.correct(edit self, who: Int?, spot: Spot, pick: Small, wording: Wording) {
  (index, at) = spot.among(@posts)
  alternative = @posts[index].parts[at].pick(pick) else return
  member = who else alternative.helper
  words = match wording {
    :new => "correction of step {@steps}"
    :same => alternative.words
    :mark => "[missing]"
  }

  (client, source) = (@readers[member].client, "{@path(index)}/source")
  version = client.get(source).int_at("version")
  reply = scenes.correct(client, @path(index), alternative.id, words)
  expected = if wording is :mark { 400 } else if member != alternative.helper { 403 } else { 200 }
  is_changed = expected == 200 and wording is :new
  id = if is_changed { version + 1 } else { alternative.id }
  expect reply.status() == expected and (expected != 200 or reply.int_at("id") == id)
  expect client.get(source).int_at("version") == if is_changed { id } else { version }
  if is_changed {
    if @posts[index].parts[at].current.has(alternative) {
      @posts[index].corrections.push(alternative.form)
    }

    edit part = @posts[index].parts[at]
    edit listed = if part.stale.has(alternative) { part.stale } else { part.current }
    for edit each in listed {
      if each == alternative { each = ModelAlternative { ..alternative, id, words } }
    }
  }
}

// The helper goes by the part as it is on their screen.
fn World.send_file(
  edit self,
  who: Int,
  spot: Spot,
  form: ModelForm,
  cues: [(Int, Int)],
  is_complete: Bool,
) {
  helper = @readers[who]
  (index, at) = spot.among(helper.screen.map(sight => sight.post))
  (sight, part) = (helper.screen[index], @posts[index].parts[at])
  words = List.filled_by(cues.size, i => "cue {i} of step {@steps}")
  blocks = List.filled_by(cues.size, i => "\n{times_of(cues[i])}\n{words[i]}\n")
  reply = scenes.send_subtitles(
    helper.client,
    "{@path(index)}/parts/{at + 1}",
    "version={sight.version}&form={form.name}&complete={is_complete}",
    "WEBVTT\n{blocks.join("")}",
  )

  duration_ms = instants_of(part.whole()).size
  refusal: (Int, Text)? = if sight.post.parts[at].content != part.content {
    (409, "replaced")
  } else if not part.can_be_subtitled(form) {
    (400, "unsuited_form")
  } else if cues.is_empty() or cues.any(cue => cue.0 >= duration_ms) {
    (400, "bad_subtitles")
  } else if @posts[index].parts.sum(each => each.current.size) + cues.size > 2_000 {
    (409, "too_many_alternatives")
  } else {
    none
  }

  if refusal is some((status, code)) {
    expect reply.status() == status and reply.text_at("error") == code
    return
  }

  expect reply.status() == 201 and reply.int_at("cues") == cues.size
  batch = reply.int_at("batch")
  cut = cues.map(((start_ms, end_ms)) => (start_ms, min(end_ms, duration_ms)))
  for i, covered in covers_of(cut, duration_ms) {
    covers = if is_complete { some(covered) } else { none }
    alternative = ModelAlternative {
      id: batch + i,
      helper: who,
      form,
      stretch: cut[i],
      words: words[i],
      batch,
      covers,
    }

    @posts[index].parts[at].current.push(alternative)
  }
}

fn World.withdraw_file(edit self, who: Int?, spot: Spot, pick: Small) {
  (index, at) = spot.among(@posts)
  alternative = @posts[index].parts[at].pick(pick) else return
  (client, is_allowed) = (@client_of(who), @posts[index].lets_withdraw(who, alternative))
  expected = if alternative.batch is none { 404 } else if is_allowed { 204 } else { 403 }
  reply = client.delete("{@path(index)}/subtitles/{alternative.batch else alternative.id}")
  expect reply.status() == expected
  if expected == 204 {
    @posts[index].parts[at].remove(each => each.batch == alternative.batch)
  }
}

fn World.look(edit self, who: Int) {
  fetched = fetch_posts(self, @readers[who].client)
  screen = List.filled_by(@posts.size, i => {
    shown = json.parse(fetched[i])
    Sight {
      post: @posts[i],
      accepted: @readers[who].accepts,
      version: shown.at("version").int(),
      shown_in: shown.at("shown_in").json().text(),
    }
  })

  @readers[who].screen = screen
}

fn World.mark(edit self, who: Int, pick: Small) {
  reader = @readers[who]
  index = pick % reader.screen.size
  sight = reader.screen[index]
  is_enough = sight.is_enough(@posts[index], reader.accepts)
  reply = scenes.mark_read(reader.client, @path(index), sight.version, sight.shown_in)
  expect reply.status() == if is_enough { 204 } else { 409 }
  if is_enough {
    @readers[who].marked[index] = sight
  } else {
    is_available = @posts[index].is_available(reader.accepts)
    expect reply.text_at("error") == if is_available { "changed" } else { "not_available" }
  }
}
