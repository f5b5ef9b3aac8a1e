// Runs generated actions on the real server and on a plain model, and compares every reader's
// threads and the queue after each. The model is written from SPEC.md and NOTES.md, works a
// millisecond at a time, keeps no versions in its posts, and calls nothing of the server's.
import json
import random
import server/scenarios { Reply, TestClient }
import ./scenes { restart, with_server }

type Small = Int where 0 <= it <= 5
type Kind = text | image | audio | video | silent_video
type ModelForm = description | transcript | caption

// A part to post. `length` is one of `lengths_ms`.
data Plan { kind: Kind, length: Small, is_essential: Bool }
type Plans = List<Plan> where it.size <= 3

// Picks one of the parts that there are.
data Spot { post: Small, part: Small }

// Each is one of `cue_spans`.
type Cues = List<Small> where it.size <= 3

type Wording = new | same | mark

// The first Small is who acts, where that isn't the post's author.
type Action =
  | start(Small, Plans)
  | reply(Small, Small, Plans, Bool)  // to which post, and whether it stands alone
  | help(Small, Spot, ModelForm, Small)  // over which of `spans`
  | help_late(Small, Spot, ModelForm)  // on the part as it is on their screen
  | withdraw(Small?, Spot, Small)  // which alternative, current or stale. None is the admin.
  | correct(Small?, Spot, Small, Wording)  // which alternative. None is its own helper.
  | send_file(Small, Spot, ModelForm, Cues, Bool)  // and whether it's called complete
  | withdraw_file(Small?, Spot, Small)  // the file of which alternative
  | replace(Spot, Plan)
  | set_essential(Spot, Bool)
  | try_replacing(Small, Spot, Plan)
  | look(Small)           // A reader fetches every thread, and keeps them on their screen.
  | mark(Small, Small)    // They mark one of the posts on their screen.
  | accept(Small, Small)  // They change to one of `profiles`.
  | crash

type Actions = List<Action> where it.size <= 20

const lengths_ms = [1, 2, 3, 3, 3, 4]
const spans: List<(Int, Int)?> = [none, none, (0, 1), (0, 2), (1, 3), (2, 3)]
const cue_spans: List<(Int, Int)> = [(0, 1), (1, 2), (1, 2), (2, 3), (1, 3), (2, 9)]

const profiles: List<List<Text>> = [
  ["audio", "description", "transcript"],
  ["image", "video", "caption"],
  ["description", "transcript"],
  ["image", "video", "audio"],
  ["image", "audio", "description", "caption"],
  [],
]

// ## The model

data ModelAlternative {
  id: Int,
  helper: Int,
  form: ModelForm,
  stretch: (Int, Int)?,
  words: Text,
  batch: Int? = none,
  covers: (Int, Int)? = none,
}

fn ModelAlternative.is_for(self, ms: Int) -> Bool { instants_of(@covers else @stretch).has(ms) }

// `content` is the part's text or its file's id, and is different for each content that it has had.
// An alternative keeps its place in the list when it's corrected.
data ModelPart {
  kind: Kind,
  content: Text,
  duration_ms: Int?,
  is_essential: Bool,
  current: List<ModelAlternative> = [],
  stale: List<ModelAlternative> = [],
}

data ModelThread { id: Text, title: Text }

// `parent` is the index, among all of the world's posts, of the one that this depends on.
data ModelPost {
  thread: ModelThread,
  number: Int,
  author: Int,
  reply_to: Int? = none,
  parent: Int? = none,
  parts: List<ModelPart>,
  edits: Int = 0,
  corrections: List<ModelForm> = [],  // of current alternatives, in the order that they were made
}

// A post as a reader was shown it, with what they accepted then, and what a mark has to send back.
data Sight { post: ModelPost, accepted: List<Text>, version: Int, shown_in: Text }

data Reader {
  client: TestClient,
  accepts: List<Text>,
  screen: List<Sight> = [],
  marked: Map<Int, Sight> = Map(),
}

// Each track of a kind, with the forms that can stand in for it.
fn tracks_of(kind: Kind) -> List<(Text, List<ModelForm>)> {
  match kind {
    :text => []
    :image => [("image", [:description])]
    :audio => [("audio", [:description, :transcript, :caption])]
    :video => [("video", [:description]), ("audio", [:transcript, :caption])]
    :silent_video => [("video", [:description])]
  }
}

// An image has no stretch, and counts as one millisecond.
fn instants_of(stretch: (Int, Int)?) -> List<Int> {
  (start_ms, end_ms) = stretch else (0, 1)
  List.filled_by(end_ms - start_ms, i => start_ms + i)
}

// The longest stretches that these milliseconds make, which are in order.
fn runs_of(instants: [Int]) -> List<(Int, Int)> {
  var runs = List<(Int, Int)>()
  for ms in instants {
    if runs.last()?.1 == ms { runs[runs.size - 1].1 += 1 } else { runs.push((ms, ms + 1)) }
  }

  runs
}

// Hands out the pauses of a complete file one by one.
fn covers_of(cues: [(Int, Int)], duration_ms: Int) -> List<(Int, Int)> {
  var covers = copy cues
  silent = instants_of((0, duration_ms)).filter(ms => not cues.any(cue => instants_of(cue).has(ms)))
  for (start_ms, end_ms) in runs_of(silent) {
    if start_ms == 0 {
      covers[cues.find_where(cue => cue.0 == end_ms) else panic("a cue follows it")].0 = 0
    } else {
      covers[cues.find_where(cue => cue.1 == start_ms) else panic("a cue precedes it")].1 = end_ms
    }
  }

  covers
}

// No clip here lasts a second.
fn times_of(span: (Int, Int)) -> Text {
  "00:00:00.{span.0.zero_pad(3)} --> 00:00:00.{span.1.zero_pad(3)}"
}

fn ModelPart.can_be_subtitled(self, form: ModelForm) -> Bool {
  @duration_ms is not none and tracks_of(@kind).any(((_, forms)) => forms.has(form))
}

fn ModelPart.subtitles(self, form: ModelForm) -> Text {
  alternatives = @current.filter(each => each.form == form)
  holes = runs_of(instants_of(@whole()).filter(ms => not alternatives.any(each => each.is_for(ms))))
  var file = "WEBVTT\n"
  for ms in instants_of(@whole()) {
    for hole in holes {
      if hole.0 == ms { file.add("\n{times_of(hole)}\n[missing]\n") }
    }

    for alternative in alternatives {
      if alternative.stretch is some(span) and span.0 == ms {
        file.add("\n{alternative.id}\n{times_of(span)}\n{alternative.words}\n")
      }
    }
  }

  file
}

fn ModelPart.whole(self) -> (Int, Int)? { @duration_ms.map(end_ms => (0, end_ms)) }

fn ModelPart.remove(edit self, is_gone: fn(ModelAlternative) -> Bool) {
  @current.retain(each => not is_gone(each))
  @stale.retain(each => not is_gone(each))
}

// Each track and millisecond that doesn't reach the reader.
fn ModelPart.lacks(self, accepts: [Text]) -> List<(Text, Int)> {
  var lacking = List<(Text, Int)>()
  for (track, forms) in tracks_of(@kind) {
    for ms in instants_of(@whole()) {
      is_covered = @current.any(each => {
        forms.has(each.form) and accepts.has(each.form.name) and each.is_for(ms)
      })

      if not accepts.has(track) and not is_covered { lacking.push((track, ms)) }
    }
  }

  lacking
}

fn ModelPost.is_available(self, accepts: [Text]) -> Bool {
  @parts.all(part => not part.is_essential or part.lacks(accepts).is_empty())
}

// None is the admin.
fn ModelPost.lets_withdraw(self, who: Int?, alternative: ModelAlternative) -> Bool {
  who is none or who == alternative.helper or who == @author
}

// Whether what the reader saw is still there, was enough for them, and hasn't been corrected.
fn Sight.is_enough(self, now: ModelPost, accepts: [Text]) -> Bool {
  var still_there = copy @post
  for i, part in now.parts {
    still_there.parts[i].current.retain(alternative => part.current.has(alternative))
  }

  counted = accepts.filter(form => @accepted.has(form))
  @post.edits == now.edits
    and still_there.is_available(counted)
    and not now.corrections[@post.corrections.size..].any(form => counted.has(form.name))
}

fn Reader.has_read(self, index: Int, post: ModelPost) -> Bool {
  @marked.get(index) is some(sight) and sight.is_enough(post, @accepts)
}

// The posts of all threads are in one list, oldest first.
data World { posts: List<ModelPost> = [], readers: List<Reader>, admin: TestClient, steps: Int = 0 }

fn World.threads(self) -> List<ModelThread> {
  @posts.filter(post => post.number == 1).map(post => post.thread)
}

fn World.indexes_in(self, thread: ModelThread) -> List<Int> {
  List.filled_by(@posts.size, i => i).filter(i => @posts[i].thread == thread)
}

fn World.ancestors(self, index: Int) -> List<Int> {
  parent = @posts[index].parent else return []
  [parent] + @ancestors(parent)
}

// ## Acting on both

fn World.path(self, index: Int) -> Text {
  "/threads/{@posts[index].thread.id}/posts/{@posts[index].number}"
}

// Small enough that most lists take several pages.
fn World.page_size(self) -> Int { 2 + @steps % 3 }

// Follows a list from its first page to its last, and returns each item's JSON.
fn World.all_pages(self, client: TestClient, path: Str, list: Str) -> List<Text> {
  var items = List<Text>(), from = ""
  loop {
    page = json.parse(client.get("{path}?limit={@page_size()}&from={from}").body)
    found = page.at(list).items().map(item => item.json().text())
    items.extend(found)
    from = page.at("next").opt_text() else return items
    expect found.size == @page_size()
  }
}

// Returns each post's JSON, in the order of `posts`.
fn World.fetch_posts(self, client: TestClient) -> List<Text> {
  var fetched: List<Text> = List.filled(@posts.size, "")
  for thread in @threads() {
    (indexes, shown) = (@indexes_in(thread), @all_pages(client, "/threads/{thread.id}", "posts"))
    expect shown.size == indexes.size
    for at, index in indexes { fetched[index] = shown[at] }
  }

  fetched
}

// Returns the indexes of a post and of one of its parts.
fn Spot.among(self, posts: [ModelPost]) -> (Int, Int) {
  index = @post % posts.size
  (index, @part % posts[index].parts.size)
}

fn World.new_part(self, author: Int, plan: Plan) -> ModelPart {
  client = @readers[author].client
  content = match plan.kind {
    :text => "step {@steps}"
    :image => scenes.upload(client, "image/png")
    :audio => scenes.upload(client, "audio/ogg")
    :video | :silent_video => scenes.upload(client, "video/webm")
  }

  duration_ms = if plan.kind is :text | :image { none } else { some(lengths_ms[plan.length]) }
  ModelPart { kind: plan.kind, content, duration_ms, is_essential: plan.is_essential }
}

fn ModelPart.body(self) -> Text {
  body = json.object()
    .put("kind", @kind.name)
    .put("essential", @is_essential)
    .put(if @kind is :text { "text" } else { "file" }, @content)
  if @duration_ms is some(ms) { body.put("duration_ms", ms).finish() } else { body.finish() }
}

fn World.act(edit self, action: Action) {
  @steps += 1
  members = @readers.size
  match action {
    :start(who, plans) => @start(who % members, plans)
    :reply(who, pick, plans, stands_alone) =>
      @reply(who % members, pick % @posts.size, plans, stands_alone)
    :help(who, spot, form, span) => {
      @look(who % members)
      @help(who % members, spot, form, spans[span])
    }
    :help_late(who, spot, form) => @help(who % members, spot, form, none)
    :withdraw(who, spot, pick) => @withdraw(who.map(each => each % members), spot, pick)
    :correct(who, spot, pick, wording) =>
      @correct(who.map(each => each % members), spot, pick, wording)
    :send_file(who, spot, form, cues, is_complete) =>
      @send_file(who % members, spot, form, cues.map(cue => cue_spans[cue]), is_complete)
    :withdraw_file(who, spot, pick) => @withdraw_file(who.map(each => each % members), spot, pick)
    :replace(spot, plan) => @replace(@posts[spot.among(@posts).0].author, spot, plan)
    :set_essential(spot, is_essential) => {
      (index, at) = spot.among(@posts)
      @put_part(@posts[index].author, spot, ModelPart { ..@posts[index].parts[at], is_essential })
    }
    :try_replacing(who, spot, plan) => @replace(who % members, spot, plan)
    :look(who) => @look(who % members)
    :mark(who, pick) => @mark(who % members, pick)
    :accept(who, profile) => {
      edit reader = @readers[who % members]
      reader.accepts = profiles[profile]
      scenes.accept(reader.client, json.encode(reader.accepts))
    }
    :crash => restart()
  }
}

// Returns none if the post is refused, as it must be if no part is essential.
fn World.send_post(self, author: Int, path: Str, field: Str, parts: [ModelPart]) -> Reply? {
  scenarios.wait(1ms)  // so that no two posts are equally old
  listed = parts.map(part => part.body()).join(",")
  reply = @readers[author].client.post(path, "\{{field},\"parts\":[{listed}]}")
  is_valid = parts.any(part => part.is_essential)
  expect reply.status() == if is_valid { 201 } else { 400 }
  if is_valid { reply } else { none }
}

fn World.start(edit self, author: Int, plans: [Plan]) {
  (title, parts) = ("Bug {@steps}", plans.map(plan => @new_part(author, plan)))
  reply = @send_post(author, "/threads", "\"title\":\"{title}\"", parts) else return
  thread = ModelThread { id: reply.text_at("thread"), title }
  @posts.push(ModelPost { thread, number: 1, author, parts })
}

fn World.reply(edit self, author: Int, to: Int, plans: [Plan], stands_alone: Bool) {
  (answered, parts) = (@posts[to], plans.map(plan => @new_part(author, plan)))
  reply =
    @send_post(author, "{@path(to)}/replies", "\"stands_alone\":{stands_alone}", parts) else return
  number = @indexes_in(answered.thread).size + 1
  expect reply.int_at("post") == number
  @posts.push(ModelPost {
    thread: answered.thread,
    number,
    author,
    reply_to: answered.number,
    parent: if stands_alone { none } else { to },
    parts,
  })
}

fn World.replace(edit self, who: Int, spot: Spot, plan: Plan) {
  (index, at) = spot.among(@posts)
  was = @posts[index].parts[at]
  stale = (was.stale + was.current).sorted_by(each => each.id)
  @put_part(who, spot, ModelPart { ..@new_part(who, plan), stale })
}

fn World.put_part(edit self, who: Int, spot: Spot, part: ModelPart) {
  (index, at) = spot.among(@posts)
  var post = copy @posts[index]
  if post.parts[at] != part { post.edits += 1 }
  post.parts[at] = part
  while post.parts.sum(each => each.stale.size) > 2_000 {
    edit stale = post.parts[at].stale
    stale.remove(stale.find_min_by(each => each.id) else panic("the part has a stale alternative"))
  }

  is_valid = post.parts.any(each => each.is_essential)
  expected = if who != post.author { 403 } else if is_valid { 204 } else { 400 }
  expect @readers[who].client.put("{@path(index)}/parts/{at + 1}", part.body()).status() == expected
  if expected == 204 { @posts[index] = post }
}

fn World.help(edit self, who: Int, spot: Spot, form: ModelForm, span: (Int, Int)?) {
  helper = @readers[who]
  (index, at) = spot.among(helper.screen.map(sight => sight.post))
  (sight, part) = (helper.screen[index], @posts[index].parts[at])
  stretch = if part.duration_ms is none { none } else { span }
  words = "words of step {@steps}"
  body = scenes.alternative(sight.version, form.name, words, stretch)
  reply = helper.client.post("{@path(index)}/parts/{at + 1}/alternatives", body)

  is_replaced = sight.post.parts[at].content != part.content
  suits = tracks_of(part.kind).any(((_, forms)) => forms.has(form))
  fits = instants_of(stretch).all(ms => instants_of(part.whole()).has(ms))
  is_full = @posts[index].parts.sum(each => each.current.size) >= 2_000
  expected = if is_replaced {
    409
  } else if not (suits and fits) {
    400
  } else if is_full {
    409
  } else {
    201
  }

  expect reply.status() == expected
  if expected == 201 {
    alternative = ModelAlternative {
      id: reply.int_at("id"),
      helper: who,
      form,
      stretch: stretch else part.whole(),
      words,
    }

    @posts[index].parts[at].current.push(alternative)
  }
}

// Returns one of the part's alternatives, current or stale, if it has any.
fn ModelPart.pick(self, pick: Small) -> ModelAlternative? {
  all = @current + @stale
  if all.is_empty() { none } else { all[pick % all.size] }
}

// None is the admin.
fn World.client_of(self, who: Int?) -> TestClient {
  if who is some(member) { @readers[member].client } else { @admin }
}

fn World.withdraw(edit self, who: Int?, spot: Spot, pick: Small) {
  (index, at) = spot.among(@posts)
  alternative = @posts[index].parts[at].pick(pick) else return
  (client, is_allowed) = (@client_of(who), @posts[index].lets_withdraw(who, alternative))
  reply = client.delete("{@path(index)}/alternatives/{alternative.id}")
  expect reply.status() == if is_allowed { 204 } else { 403 }
  if is_allowed { @posts[index].parts[at].remove(each => each == alternative) }
}

fn World.correct(edit self, who: Int?, spot: Spot, pick: Small, wording: Wording) {
  (index, at) = spot.among(@posts)
  alternative = @posts[index].parts[at].pick(pick) else return
  member = who else alternative.helper
  words = match wording {
    :new => "correction of step {@steps}"
    :same => alternative.words
    :mark => "[missing]"
  }

  (client, source) = (@readers[member].client, "{@path(index)}/source")
  version = client.get(source).int_at("version")
  reply = scenes.correct(client, @path(index), alternative.id, words)
  expected = if wording is :mark { 400 } else if member != alternative.helper { 403 } else { 200 }
  is_changed = expected == 200 and wording is :new
  id = if is_changed { version + 1 } else { alternative.id }
  expect reply.status() == expected and (expected != 200 or reply.int_at("id") == id)
  expect client.get(source).int_at("version") == if is_changed { id } else { version }
  if is_changed {
    if @posts[index].parts[at].current.has(alternative) {
      @posts[index].corrections.push(alternative.form)
    }

    edit part = @posts[index].parts[at]
    edit listed = if part.stale.has(alternative) { part.stale } else { part.current }
    for edit each in listed {
      if each == alternative { each = ModelAlternative { ..alternative, id, words } }
    }
  }
}

// The helper goes by the part as it is on their screen.
fn World.send_file(
  edit self,
  who: Int,
  spot: Spot,
  form: ModelForm,
  cues: [(Int, Int)],
  is_complete: Bool,
) {
  helper = @readers[who]
  (index, at) = spot.among(helper.screen.map(sight => sight.post))
  (sight, part) = (helper.screen[index], @posts[index].parts[at])
  words = List.filled_by(cues.size, i => "cue {i} of step {@steps}")
  blocks = List.filled_by(cues.size, i => "\n{times_of(cues[i])}\n{words[i]}\n")
  reply = scenes.send_subtitles(
    helper.client,
    "{@path(index)}/parts/{at + 1}",
    "version={sight.version}&form={form.name}&complete={is_complete}",
    "WEBVTT\n{blocks.join("")}",
  )

  duration_ms = instants_of(part.whole()).size
  refusal: (Int, Text)? = if sight.post.parts[at].content != part.content {
    (409, "replaced")
  } else if not part.can_be_subtitled(form) {
    (400, "unsuited_form")
  } else if cues.is_empty() or cues.any(cue => cue.0 >= duration_ms) {
    (400, "bad_subtitles")
  } else if @posts[index].parts.sum(each => each.current.size) + cues.size > 2_000 {
    (409, "too_many_alternatives")
  } else {
    none
  }

  if refusal is some((status, code)) {
    expect reply.status() == status and reply.text_at("error") == code
    return
  }

  expect reply.status() == 201 and reply.int_at("cues") == cues.size
  batch = reply.int_at("batch")
  cut = cues.map(((start_ms, end_ms)) => (start_ms, min(end_ms, duration_ms)))
  for i, covered in covers_of(cut, duration_ms) {
    covers = if is_complete { some(covered) } else { none }
    alternative = ModelAlternative {
      id: batch + i,
      helper: who,
      form,
      stretch: cut[i],
      words: words[i],
      batch,
      covers,
    }

    @posts[index].parts[at].current.push(alternative)
  }
}

fn World.withdraw_file(edit self, who: Int?, spot: Spot, pick: Small) {
  (index, at) = spot.among(@posts)
  alternative = @posts[index].parts[at].pick(pick) else return
  (client, is_allowed) = (@client_of(who), @posts[index].lets_withdraw(who, alternative))
  expected = if alternative.batch is none { 404 } else if is_allowed { 204 } else { 403 }
  reply = client.delete("{@path(index)}/subtitles/{alternative.batch else alternative.id}")
  expect reply.status() == expected
  if expected == 204 {
    @posts[index].parts[at].remove(each => each.batch == alternative.batch)
  }
}

fn World.look(edit self, who: Int) {
  fetched = @fetch_posts(@readers[who].client)
  screen = List.filled_by(@posts.size, i => {
    shown = json.parse(fetched[i])
    Sight {
      post: @posts[i],
      accepted: @readers[who].accepts,
      version: shown.at("version").int(),
      shown_in: shown.at("shown_in").json().text(),
    }
  })

  @readers[who].screen = screen
}

fn World.mark(edit self, who: Int, pick: Small) {
  reader = @readers[who]
  index = pick % reader.screen.size
  sight = reader.screen[index]
  is_enough = sight.is_enough(@posts[index], reader.accepts)
  reply = scenes.mark_read(reader.client, @path(index), sight.version, sight.shown_in)
  expect reply.status() == if is_enough { 204 } else { 409 }
  if is_enough {
    @readers[who].marked[index] = sight
  } else {
    is_available = @posts[index].is_available(reader.accepts)
    expect reply.text_at("error") == if is_available { "changed" } else { "not_available" }
  }
}

// ## Comparing them

fn stretch_in(node: json.Node) -> (Int, Int)? {
  (try node.at("start_ms").opt_int(), node.at("end_ms").int())
}

fn alternatives_in(listed: json.Node) -> List<ModelAlternative> {
  listed.items().map(each => ModelAlternative {
    id: each.at("id").int(),
    helper: each.at("author").text().trim_prefix("reader").to_int() else panic("a reader's name"),
    form: ModelForm.from_name(each.at("form").text()) else panic("an alternative's form"),
    stretch: stretch_in(each.at("stretch")),
    words: each.at("text").text(),
    batch: each.at("batch").opt_int(),
    covers: stretch_in(each.at("covers")),
  })
}

fn ModelPart.check_view(self, shown: json.Node, accepts: [Text]) {
  expect shown.at("kind").text() == @kind.name and shown.at("essential").bool() == @is_essential
  expect shown.at("duration_ms").opt_int() == @duration_ms
  expect shown.at("text").opt_text() == if @kind is :text { some(@content) } else { none }

  var missing = List<(Text, Int)>()
  for hole in shown.at("missing").items() {
    for ms in instants_of(stretch_in(hole.at("stretch"))) {
      missing.push((hole.at("track").text(), ms))
    }
  }

  expect missing == @lacks(accepts)

  offered = @current.filter(alternative => accepts.has(alternative.form.name))
  expect alternatives_in(shown.at("alternatives"))
    == offered.sorted_by(alternative => instants_of(alternative.stretch)[0])

  original = shown.at("original")
  tracks = tracks_of(@kind).map(((track, _)) => track).filter(track => accepts.has(track))
  if tracks.is_empty() {
    expect original.at("url").opt_text() is none
  } else {
    expect original.at("url").text() == "/files/{@content}"
    expect original.at("tracks").decode<List<Text>>() == tracks
  }
}

fn World.check_posts(self, reader: Reader) {
  for i, fetched in @fetch_posts(reader.client) {
    (post, shown) = (@posts[i], json.parse(fetched))
    expect shown.at("number").int() == post.number
      and shown.at("reply_to").opt_int() == post.reply_to
    expect shown.at("author").text() == "reader{post.author}"
    expect shown.at("available").bool() == post.is_available(reader.accepts)
    expect shown.at("is_read").bool() == reader.has_read(i, post)

    blocker = @ancestors(i).first_where(earlier => not @posts[earlier].is_available(reader.accepts))
    expect shown.at("waiting_on").opt_int() == blocker.map(index => @posts[index].number)

    expect shown.at("parts").items().count() == post.parts.size
    for at, part in post.parts { part.check_view(shown.at("parts").item(at), reader.accepts) }
  }
}

fn World.check_list(self, reader: Reader) {
  listed = @all_pages(reader.client, "/threads", "threads")
  expect listed == @threads().reversed().map(thread => {
    indexes = @indexes_in(thread)
    json.object()
      .put("id", thread.id)
      .put("title", thread.title)
      .put("posts", indexes.size)
      .put("unread", indexes.count(i => not reader.has_read(i, @posts[i])))
      .put("unavailable", indexes.count(i => not @posts[i].is_available(reader.accepts)))
      .finish()
  })
}

fn World.check_source(self, index: Int) {
  source = json.parse(@readers[0].client.get("{@path(index)}/source").body)
  for at, part in @posts[index].parts {
    shown = source.at("parts").item(at)
    expect shown.at("number").int() == at + 1 and shown.at("essential").bool() == part.is_essential
    expect shown.at("kind").text() == part.kind.name
    expect shown.at(if part.kind is :text { "text" } else { "file" }).text() == part.content
    expect shown.at("duration_ms").opt_int() == part.duration_ms
    expect alternatives_in(shown.at("alternatives")) == part.current.sorted_by(each => each.id)
    expect alternatives_in(shown.at("stale")) == part.stale.sorted_by(each => each.id)
  }
}

fn World.check_subtitles(self, index: Int, form: ModelForm) {
  for at, part in @posts[index].parts {
    played = @readers[0].client.get("{@path(index)}/parts/{at + 1}/subtitles?form={form.name}")
    if part.can_be_subtitled(form) {
      expect played.body == part.subtitles(form)
    } else {
      expect played.text_at("error") == "unsuited_form"
    }
  }
}

data ModelRemedy { form: Text, readers: Int, instants: List<Int> }

data ModelGap {
  thread: ModelThread,
  post: Int,
  part: Int,
  kind: Text,
  track: Text,
  readers: Int,
  dependent_replies: Int,
  score: Int,
  remedies: List<ModelRemedy>,
}

// The readers who lack some of a track, and accept one of these forms.
fn World.held_up(self, part: ModelPart, track: Str, forms: [ModelForm]) -> List<Reader> {
  @readers.filter(reader => {
    part.lacks(reader.accepts).any(lack => lack.0 == track)
      and forms.any(form => reader.accepts.has(form.name))
  })
}

fn World.remedy(self, part: ModelPart, track: Str, form: ModelForm) -> ModelRemedy? {
  helped = @held_up(part, track, [form])
  if helped.is_empty() { return none }
  lacked = instants_of(part.whole())
    .filter(ms => helped.any(reader => part.lacks(reader.accepts).has((track, ms))))
  ModelRemedy {
    form: form.name,
    readers: helped.size,
    instants: if part.kind is :image { [] } else { lacked },
  }
}

fn World.gaps(self) -> List<ModelGap> {
  var found = List<ModelGap>()
  chains = List.filled_by(@posts.size, later => @ancestors(later))
  for i, post in @posts {
    dependent_replies = chains.count(chain => chain.has(i))
    for at, part in post.parts {
      for (track, forms) in tracks_of(part.kind) {
        readers = @held_up(part, track, forms).size
        if readers == 0 or not part.is_essential { continue }
        found.push(ModelGap {
          thread: post.thread,
          post: post.number,
          part: at + 1,
          kind: part.kind.name,
          track,
          readers,
          dependent_replies,
          score: readers * (1 + dependent_replies),
          remedies: forms
            .filter_map(form => @remedy(part, track, form))
            .sorted_by(each => -each.readers),
        })
      }
    }
  }

  // The sort is stable, so older posts come first.
  found.sorted_by(gap => (-gap.score, -gap.readers))
}

fn gap_in(entry: json.Node) -> ModelGap {
  ModelGap {
    thread: ModelThread { id: entry.at("thread").text(), title: entry.at("title").text() },
    post: entry.at("post").int(),
    part: entry.at("part").int(),
    kind: entry.at("kind").text(),
    track: entry.at("track").text(),
    readers: entry.at("readers").int(),
    dependent_replies: entry.at("dependent_replies").int(),
    score: entry.at("score").int(),
    remedies: entry.at("remedies").items().map(remedy => ModelRemedy {
      form: remedy.at("form").text(),
      readers: remedy.at("readers").int(),
      instants: remedy.at("stretches")
        .items()
        .list()
        .flat_map(each => instants_of(stretch_in(each))),
    }),
  }
}

fn World.check_queue(self) {
  expected = @gaps()
  var queued = List<ModelGap>()
  for skip in 0..=expected.size by @page_size() {
    page = json.parse(@readers[0].client.get("/queue?skip={skip}&limit={@page_size()}").body)
    expect page.at("total").int() == expected.size
    queued.extend(page.at("gaps").items().map(entry => gap_in(entry)))
  }

  expect queued == expected
}

// Starts with three readers, who have all seen one post.
fn World.new(first: [Plan]) -> World {
  var world = World {
    readers: List.filled_by(3, i => Reader {
      client: scenes.reader("reader{i}", json.encode(profiles[i])),
      accepts: profiles[i],
    }),
    admin: scenes.log_in("admin"),
  }

  world.start(0, first)
  for who in 0..world.readers.size { world.look(who) }
  world
}

fn World.follow(edit self, actions: [Action]) {
  for action in actions {
    @act(action)
    for reader in @readers {
      @check_posts(reader)
      @check_list(reader)
    }

    @check_queue()
    @check_subtitles(@steps / 3 % @posts.size, ModelForm.all[@steps % 3])
  }

  for index in 0..@posts.size {
    @check_source(index)
    for form in ModelForm.all { @check_subtitles(index, form) }
  }
}

fn compare(first: Kind, actions: [Action]) {
  with_server(() => {
    var world = World([Plan { kind: first, length: 2, is_essential: true }])
    world.follow(actions)
  })
}

test "the server agrees with a plain model" (first: Kind, actions: Actions) with scenarios {
  compare(first, actions)
}

fn draw_plan(edit rng: random.Rng) -> Plan {
  Plan {
    kind: Kind.all[rng.below(Kind.all.size)],
    length: rng.below(6),
    is_essential: rng.chance(0.75),
  }
}

fn draw_plans(edit rng: random.Rng) -> Plans {
  List.filled_by(1 + rng.below(3), _ => draw_plan(edit rng))
}

fn draw(edit rng: random.Rng) -> Action {
  (who, pick, form) = (rng.below(6), rng.below(6), ModelForm.all[rng.below(ModelForm.all.size)])
  spot = Spot { post: rng.below(6), part: rng.below(6) }
  match rng.below(68) {
    0 => :start(who, draw_plans(edit rng))
    1..=3 => :reply(who, pick, draw_plans(edit rng), rng.chance(0.2))
    4..=18 => :help(who, spot, form, pick)
    19..=21 => :help_late(who, spot, form)
    22..=25 => :withdraw(who, spot, pick)
    26 => :withdraw(none, spot, pick)
    27..=29 => :replace(spot, draw_plan(edit rng))
    30..=31 => :set_essential(spot, rng.chance(0.5))
    32 => :try_replacing(who, spot, draw_plan(edit rng))
    33..=35 => :look(who)
    36..=45 => :mark(who, pick)
    46..=48 => :accept(who, pick)
    49..=55 => :send_file(
      who,
      spot,
      form,
      List.filled_by(1 + rng.below(3), _ => rng.below(6)),
      rng.chance(0.6),
    )
    56..=57 => :withdraw_file(who, spot, pick)
    58 => :withdraw_file(none, spot, pick)
    59..=64 => :correct(none, spot, pick, :new)
    65..=66 => :correct(who, spot, pick, Wording.all[rng.below(Wording.all.size)])
    else => :crash
  }
}

// Generated lists are short, and seldom get as far as a mark on a screen that's out of date.
test "the server agrees with a plain model through a long conversation" with scenarios {
  set_time_limit(5m)
  var rng = random.new(each(0..12))
  compare(:video, List.filled_by(100, _ => draw(edit rng)))
}

// A busy post, whose alternatives overlap and are often corrected.
test "the server agrees with a plain model through many corrections" with scenarios {
  set_time_limit(5m)
  var rng = random.new(each(0..6))
  compare(:audio, List.filled_by(60, _ => {
    (who, pick, form) = (rng.below(6), rng.below(6), ModelForm.all[rng.below(ModelForm.all.size)])
    spot = Spot { post: 0, part: 0 }
    match rng.below(20) {
      0..=3 => Action.help(who, spot, form, pick)
      4..=7 => :correct(none, spot, pick, :new)
      8..=10 => :look(who)
      11..=15 => :mark(who, 0)
      16 => :withdraw(none, spot, pick)
      17..=18 => :accept(who, pick)
      else => draw(edit rng)
    }
  }))
}

// No drawn list is long enough to fill a post.
test "the server agrees with a plain model at a post's limits" with scenarios {
  set_time_limit(5m)
  with_server(() => {
    clip = Plan { kind: :audio, length: 2, is_essential: true }
    (first, second) = (Spot { post: 0, part: 0 }, Spot { post: 0, part: 1 })
    var world = World([clip, clip])
    for i in 0..2_000 {
      world.act(:help_late(i % 3, if i < 2 { first } else { second }, :caption))
    }

    // The parts share the room, and a withdrawal or a replacement frees some.
    help_first = Action.help(1, first, :transcript, 0)
    world.follow([help_first, :withdraw(none, second, 5), help_first, help_first])
    world.follow([:replace(first, clip), help_first, help_first, help_first, help_first])

    // Neither a current one nor a stale one needs room to be corrected.
    world.follow([:correct(none, second, 0, :new), :correct(none, first, 3, :new)])

    // The first leaves exactly 2,000 stale ones, and each of the others would leave more.
    world.follow([:replace(second, clip)])
    world.follow([:correct(none, first, 3, :new), :replace(first, clip)])
    world.follow([:help(2, second, :caption, 0), :replace(second, clip), :crash])

    // The replacement deletes a file's first cue, and the rest are withdrawn.
    world.follow([:look(1), :send_file(1, first, :caption, [1, 1, 3], true)])
    world.follow([:help(1, first, :caption, 0), :replace(first, clip), :withdraw_file(1, first, 0)])
  })
}
