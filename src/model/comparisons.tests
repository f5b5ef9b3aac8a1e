// Compares what the server shows with what the model says that it should.
import json
import ./fetching { all_pages, fetch_posts }
import ./world {
  instants_of, ModelAlternative, ModelForm, ModelGap, ModelPart, ModelRemedy, ModelThread, Reader,
  tracks_of, World,
}

// Checks every reader's threads, the queue, and the played files of one post in one form.
pub fn check_step(world: World) {
  for reader in world.readers {
    world.check_posts(reader)
    world.check_list(reader)
  }

  world.check_queue()
  world.check_subtitles(world.steps / 3 % world.posts.size, ModelForm.all[world.steps % 3])
}

// Checks every post's source, and all of its played files.
pub fn check_end(world: World) {
  for index in 0..world.posts.size {
    world.check_source(index)
    for form in ModelForm.all { world.check_subtitles(index, form) }
  }
}

fn stretch_in(node: json.Node) -> (Int, Int)? {
  (try node.at("start_ms").opt_int(), node.at("end_ms").int())
}

fn alternatives_in(listed: json.Node) -> List<ModelAlternative> {
  listed.items().map(each => ModelAlternative {
    id: each.at("id").int(),
    helper: each.at("author").text().trim_prefix("reader").to_int() else panic("a reader's name"),
    form: ModelForm.from_name(each.at("form").text()) else panic("an alternative's form"),
    stretch: stretch_in(each.at("stretch")),
    words: each.at("text").text(),
    batch: each.at("batch").opt_int(),
    covers: stretch_in(each.at("covers")),
  })
}

fn ModelPart.check_view(self, shown: json.Node, accepts: [Text]) {
  expect shown.at("kind").text() == @kind.name and shown.at("essential").bool() == @is_essential
  expect shown.at("duration_ms").opt_int() == @duration_ms
  expect shown.at("text").opt_text() == if @kind is :text { some(@content) } else { none }

  var missing = List<(Text, Int)>()
  for hole in shown.at("missing").items() {
    for ms in instants_of(stretch_in(hole.at("stretch"))) {
      missing.push((hole.at("track").text(), ms))
    }
  }

  expect missing == @lacks(accepts)

  offered = @current.filter(alternative => accepts.has(alternative.form.name))
  expect alternatives_in(shown.at("alternatives"))
    == offered.sorted_by(alternative => instants_of(alternative.stretch)[0])

  original = shown.at("original")
  tracks = tracks_of(@kind).map(((track, _)) => track).filter(track => accepts.has(track))
  if tracks.is_empty() {
    expect original.at("url").opt_text() is none
  } else {
    expect original.at("url").text() == "/files/{@content}"
    expect original.at("tracks").decode<List<Text>>() == tracks
  }
}

fn World.check_posts(self, reader: Reader) {
  for i, fetched in fetch_posts(self, reader.client) {
    (post, shown) = (@posts[i], json.parse(fetched))
    expect shown.at("number").int() == post.number
      and shown.at("reply_to").opt_int() == post.reply_to
    expect shown.at("author").text() == "reader{post.author}"
    expect shown.at("available").bool() == post.is_available(reader.accepts)
    expect shown.at("is_read").bool() == reader.has_read(i, post)

    blocker = @ancestors(i).first_where(earlier => not @posts[earlier].is_available(reader.accepts))
    expect shown.at("waiting_on").opt_int() == blocker.map(index => @posts[index].number)

    expect shown.at("parts").items().count() == post.parts.size
    for at, part in post.parts { part.check_view(shown.at("parts").item(at), reader.accepts) }
  }
}

fn World.check_list(self, reader: Reader) {
  listed = all_pages(self, reader.client, "/threads", "threads")
  expect listed == @threads().reversed().map(thread => {
    indexes = @indexes_in(thread)
    json.object()
      .put("id", thread.id)
      .put("title", thread.title)
      .put("posts", indexes.size)
      .put("unread", indexes.count(i => not reader.has_read(i, @posts[i])))
      .put("unavailable", indexes.count(i => not @posts[i].is_available(reader.accepts)))
      .finish()
  })
}

fn World.check_source(self, index: Int) {
  source = json.parse(@readers[0].client.get("{@path(index)}/source").body)
  for at, part in @posts[index].parts {
    shown = source.at("parts").item(at)
    expect shown.at("number").int() == at + 1 and shown.at("essential").bool() == part.is_essential
    expect shown.at("kind").text() == part.kind.name
    expect shown.at(if part.kind is :text { "text" } else { "file" }).text() == part.content
    expect shown.at("duration_ms").opt_int() == part.duration_ms
    expect alternatives_in(shown.at("alternatives")) == part.current.sorted_by(each => each.id)
    expect alternatives_in(shown.at("stale")) == part.stale.sorted_by(each => each.id)
  }
}

fn World.check_subtitles(self, index: Int, form: ModelForm) {
  for at, part in @posts[index].parts {
    played = @readers[0].client.get("{@path(index)}/parts/{at + 1}/subtitles?form={form.name}")
    if part.can_be_subtitled(form) {
      expect played.body == part.subtitles(form)
    } else {
      expect played.text_at("error") == "unsuited_form"
    }
  }
}

fn gap_in(entry: json.Node) -> ModelGap {
  ModelGap {
    thread: ModelThread { id: entry.at("thread").text(), title: entry.at("title").text() },
    post: entry.at("post").int(),
    part: entry.at("part").int(),
    kind: entry.at("kind").text(),
    track: entry.at("track").text(),
    readers: entry.at("readers").int(),
    dependent_replies: entry.at("dependent_replies").int(),
    score: entry.at("score").int(),
    remedies: entry.at("remedies").items().map(remedy => ModelRemedy {
      form: remedy.at("form").text(),
      readers: remedy.at("readers").int(),
      instants: remedy.at("stretches")
        .items()
        .list()
        .flat_map(each => instants_of(stretch_in(each))),
    }),
  }
}

fn World.check_queue(self) {
  expected = @gaps()
  var queued = List<ModelGap>()
  for skip in 0..=expected.size by @page_size() {
    page = json.parse(@readers[0].client.get("/queue?skip={skip}&limit={@page_size()}").body)
    expect page.at("total").int() == expected.size
    queued.extend(page.at("gaps").items().map(entry => gap_in(entry)))
  }

  expect queued == expected
}
