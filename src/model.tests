// Runs generated actions on the real server and on a plain model, and compares every reader's
// thread and the queue after each. The model is written from SPEC.md and NOTES.md, works a
// millisecond at a time, keeps no versions in its posts, and calls nothing of the server's.
import json
import random
import server/scenarios { Reply, TestClient, kill, start }
import ./scenes { with_server }

type Small = Int where 0 <= it <= 5
type Kind = text | image | audio | video | silent_video
type Aid = description | transcript | caption

type Action =
  | reply(Small, Kind, Bool)  // to which post, and whether it stands alone
  | help(Small, Aid, Small)   // on which post, and over which of `spans`
  | withdraw(Small)           // the oldest alternative of a post
  | replace(Small, Kind)
  | look(Small)           // A reader fetches the thread, and keeps it on their screen.
  | mark(Small, Small)    // They mark one of the posts on their screen.
  | accept(Small, Small)  // They change to one of `profiles`.
  | crash

type Actions = List<Action> where it.size <= 20

const clip_ms = 3
const spans = [(0, 3), (0, 3), (0, 1), (0, 2), (1, 3), (2, 3)]

const profiles: List<List<Text>> = [
  ["audio", "description", "transcript"],
  ["image", "video", "caption"],
  ["description", "transcript"],
  ["image", "video", "audio"],
  ["image", "audio", "description", "caption"],
  [],
]

data Note { id: Int, aid: Aid, start_ms: Int, end_ms: Int }

// `edition` is different for each content that a post has had.
data ModelPost { parent: Int?, kind: Kind, edition: Int = 0, notes: List<Note> = [] }

// A post as a reader was shown it, with what they accepted then, and what a mark has to send back.
data Sight { post: ModelPost, accepted: List<Text>, version: Int, shown_in: Text }

data Reader {
  client: TestClient,
  accepts: List<Text>,
  screen: List<Sight> = [],
  marked: Map<Int, Sight> = Map(),
}

// Each track of a kind, with the aids that can stand in for it.
fn tracks_of(kind: Kind) -> List<(Text, List<Aid>)> {
  match kind {
    :text => []
    :image => [("image", [:description])]
    :audio => [("audio", [:description, :transcript, :caption])]
    :video => [("video", [:description]), ("audio", [:transcript, :caption])]
    :silent_video => [("video", [:description])]
  }
}

// Each track and millisecond that doesn't reach the reader.
fn ModelPost.lacks(self, accepts: [Text]) -> List<(Text, Int)> {
  var lacking = List<(Text, Int)>()
  for (track, aids) in tracks_of(@kind) {
    for ms in 0..(if @kind is :image { 1 } else { clip_ms }) {
      is_aided = @notes.any(
        note => aids.has(note.aid)
          and accepts.has(note.aid.name)
          and note.start_ms <= ms < note.end_ms
      )
      if not accepts.has(track) and not is_aided { lacking.push((track, ms)) }
    }
  }

  lacking
}

// Whether what the reader saw is still there, and was enough for them.
fn Sight.is_enough(self, now: ModelPost, accepts: [Text]) -> Bool {
  still_there = ModelPost { ..now, notes: @post.notes.filter(note => now.notes.has(note)) }
  @post.edition == now.edition
    and still_there.lacks(accepts.filter(form => @accepted.has(form))).is_empty()
}

data World {
  thread: Text,
  author: TestClient,
  posts: List<ModelPost>,
  readers: List<Reader>,
  steps: Int = 0,
}

fn World.ancestors(self, index: Int) -> List<Int> {
  parent = @posts[index].parent else return []
  [parent] + @ancestors(parent)
}

fn World.path(self, pick: Small) -> Text { "{@thread}/posts/{pick % @posts.size + 1}" }

fn part_of(author: TestClient, kind: Kind, step: Int) -> Text {
  match kind {
    :text => scenes.text("step {step}")
    :image => scenes.screenshot(author)
    :audio => scenes.sound(author, clip_ms)
    :video | :silent_video =>
      scenes.clip_part(kind.name, scenes.upload(author, "video/webm"), clip_ms)
  }
}

fn World.act(edit self, action: Action) {
  @steps += 1
  match action {
    :reply(pick, kind, stands_alone) => {
      body = "\{\"stands_alone\":{stands_alone},\"parts\":[{part_of(@author, kind, @steps)}]}"
      expect @author.post("{@path(pick)}/replies", body).status() == 201
      @posts.push(ModelPost { parent: if stands_alone { none } else { pick % @posts.size }, kind })
    }
    :help(pick, aid, span) => @help(pick, aid, spans[span])
    :withdraw(pick) => if @posts[pick % @posts.size].notes.first() is some(note) {
      expect @author.delete("{@path(pick)}/alternatives/{note.id}").status() == 204
      @posts[pick % @posts.size].notes.remove(0)
    }
    :replace(pick, kind) => {
      expect @author.put("{@path(pick)}/parts/1", part_of(@author, kind, @steps)).status() == 204
      index = pick % @posts.size
      @posts[index] = ModelPost { parent: @posts[index].parent, kind, edition: @steps }
    }
    :look(who) => @look(who % @readers.size)
    :mark(who, pick) => @mark(who % @readers.size, pick)
    :accept(who, profile) => {
      edit reader = @readers[who % @readers.size]
      reader.accepts = profiles[profile]
      scenes.accept(reader.client, json.encode(reader.accepts))
    }
    :crash => {
      kill()
      start([])
    }
  }
}

fn World.help(edit self, pick: Small, aid: Aid, span: (Int, Int)) {
  path = @path(pick)
  edit post = @posts[pick % @posts.size]
  stretch = if post.kind is :image { none } else { some(span) }
  reply = scenes.help(@readers[0].client, path, aid.name, "words", stretch)
  suits = tracks_of(post.kind).any(((_, aids)) => aids.has(aid))
  expect reply.status() == if suits { 201 } else { 400 }

  (start_ms, end_ms) = stretch else (0, 1)
  if suits {
    post.notes.push(Note { id: reply.int_at("id"), aid, start_ms, end_ms })
  }
}

fn World.look(edit self, who: Int) {
  seen = @readers[who].client.get(@thread)
  screen = List.filled_by(@posts.size, i => Sight {
    post: @posts[i],
    accepted: @readers[who].accepts,
    version: seen.int_at("posts.{i}.version"),
    shown_in: seen.json_at("posts.{i}.shown_in"),
  })

  @readers[who].screen = screen
}

fn World.mark(edit self, who: Int, pick: Small) {
  edit reader = @readers[who]
  index = pick % reader.screen.size
  sight = reader.screen[index]
  is_enough = sight.is_enough(@posts[index], reader.accepts)
  reply =
    scenes.mark_read(reader.client, "{@thread}/posts/{index + 1}", sight.version, sight.shown_in)
  expect reply.status() == if is_enough { 204 } else { 409 }
  if is_enough { reader.marked[index] = sight }
}

fn World.check_thread(self, reader: Reader) {
  for i, shown in json.parse(reader.client.get(@thread).body).at("posts").items() {
    post = @posts[i]
    var missing = List<(Text, Int)>()
    for hole in shown.at("parts").item(0).at("missing").items() {
      stretch = hole.at("stretch")
      for ms in (stretch.at("start_ms").opt_int() else 0)..(stretch.at("end_ms").opt_int() else 1) {
        missing.push((hole.at("track").text(), ms))
      }
    }

    expect missing == post.lacks(reader.accepts)
      and shown.at("available").bool() == missing.is_empty()
    expect shown.at("is_read").bool()
      == (reader.marked.get(i) is some(sight) and sight.is_enough(post, reader.accepts))

    given = shown.at("parts").item(0).at("alternatives").items().map(each => each.at("id").int())
    expect given.sorted()
      == post.notes.filter(note => reader.accepts.has(note.aid.name)).map(note => note.id)

    blocker =
      @ancestors(i).first_where(earlier => not @posts[earlier].lacks(reader.accepts).is_empty())
    expect shown.at("waiting_on").opt_int() == blocker.map(index => index + 1)
  }
}

fn World.check_queue(self) {
  var expected = List<(Int, Text, Int, Int)>()  // post, track, readers and score
  for i, post in @posts {
    held_posts =
      1 + List.filled_by(@posts.size, later => @ancestors(later)).count(chain => chain.has(i))
    for (track, aids) in tracks_of(post.kind) {
      readers = @readers.count(reader => {
        post.lacks(reader.accepts).any(lack => lack.0 == track)
          and aids.any(aid => reader.accepts.has(aid.name))
      })

      if readers > 0 { expected.push((i + 1, track, readers, readers * held_posts)) }
    }
  }

  queued = json.parse(@author.get("/queue").body).at("gaps").items().map(gap => {
    (
      gap.at("post").int(),
      copy gap.at("track").text(),
      gap.at("readers").int(),
      gap.at("score").int(),
    )
  })

  expect queued == expected.sorted_by(((post, _, readers, score)) => (-score, -readers, post))
}

fn compare(first: Kind, actions: [Action]) {
  with_server(() => {
    author = scenes.sign_up("author")
    thread = scenes.start_thread(author, [part_of(author, first, 0)])
    var world = World {
      thread,
      author,
      posts: [ModelPost { parent: none, kind: first }],
      readers: [],
    }

    for i in 0..3 {
      world.readers.push(Reader {
        client: scenes.reader("reader{i}", json.encode(profiles[i])),
        accepts: profiles[i],
      })

      world.look(i)
    }

    for action in actions {
      world.act(action)
      for reader in world.readers { world.check_thread(reader) }
      world.check_queue()
    }
  })
}

test "the server agrees with a plain model" (first: Kind, actions: Actions) with scenarios {
  compare(first, actions)
}

fn draw(edit rng: random.Rng) -> Action {
  (a, b, kind) = (rng.below(6), rng.below(6), Kind.all[rng.below(Kind.all.size)])
  match rng.below(40) {
    0..=2 => :reply(a, kind, rng.chance(0.2))
    3..=14 => :help(a, Aid.all[rng.below(Aid.all.size)], b)
    15..=17 => :withdraw(a)
    18..=20 => :replace(a, kind)
    21..=26 => :look(a)
    27..=36 => :mark(a, b)
    37..=38 => :accept(a, b)
    else => :crash
  }
}

// Generated lists are short, and seldom get as far as a mark on a screen that's out of date.
test "the server agrees with a plain model through a long conversation" with scenarios {
  set_time_limit(120s)
  var rng = random.new(each(0..12))
  compare(:video, List.filled_by(100, _ => draw(edit rng)))
}
