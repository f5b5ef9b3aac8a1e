import sim
import unicode
import server/scenarios
import ./scenes { screenshot, sign_up, start_thread, text, try_posting, with_server }

// Sends these words to each place that takes some, and returns the statuses.
fn statuses_for(words: Str) -> List<Int> {
  ann = sign_up("ann")
  post = "{start_thread(ann, [screenshot(ann), text("look")])}/posts/1"
  replies = [
    try_posting(ann, [text("a")], title: words),
    try_posting(ann, [text(words)]),
    ann.post("{post}/replies", "\{\"parts\":[{text("a")},{text(words)}]}"),
    ann.put("{post}/parts/2", text(words)),
    scenes.help(ann, post, "description", words),
  ]

  replies.map(reply => reply.status())
}

// Unicode's names for the kinds of character that aren't drawn, spoken or brailled.
type Unseen = white_space | control | default_ignorable_code_point
type Picks = List<(Unseen, u8, u16)> where it.size <= 4

fn text_of(picks: Picks) -> Text {
  var picked = ""
  for (kind, range, offset) in picks {
    bounds = unicode.property_ranges(kind.name) else panic("a property's name")
    at = 2 * (Int(range) % (bounds.size / 2))
    code = bounds[at] + Int(offset) % (bounds[at + 1] - bounds[at] + 1)
    picked.push_char(Char.of(u32(code)) else panic("not a surrogate"))
  }

  picked
}

test "text with nothing to read is refused everywhere" (picks: Picks) with scenarios {
  with_server(() => {
    expect statuses_for(text_of(picks)) == [400, 400, 400, 400, 400]
  })
}

// The last two are a joined emoji, and a code point that a later Unicode may assign.
test "one character to read is enough" (before: Picks, after: Picks) with scenarios {
  seen = sim.one_of(["a", "7", "…", "♪", "門", "ש", "⠁", "\u{1f9d1}\u{200d}\u{1f9af}", "\u{1fbff}"])
  with_server(() => {
    expect statuses_for(text_of(before) + seen + text_of(after)) == [201, 201, 201, 204, 201]
  })
}

const markup: List<Text> = ["", "<v Ann>", "<v.loud [missing]>", "</v>", "<i>", "<00:00.000>"]

// Markup and unseen characters, with no empty line among them.
fn padding(picks: Picks) -> Text {
  unseen = text_of(picks).replace("\r", "\n").replace("\n", " \n ")
  sim.one_of(markup) + unseen + sim.one_of(markup)
}

test "nothing that's put around it makes a gap's mark, or no words, close a gap" (
  before: Picks,
  after: Picks,
  is_marked: Bool,
) with scenarios {
  said = if is_marked { "[missing]" } else { "" }
  (words, cue) = (text_of(before) + said + text_of(after), padding(before) + said + padding(after))
  with_server(() => {
    ann = scenes.reader("ann", scenes.deaf)
    thread = start_thread(ann, [scenes.sound(ann, 2)])
    post = "{thread}/posts/1"
    file = scenes.one_cue(cue, scenes.first_ms) + "\n\n00:00.001 --> 00:00.002\nGo."
    sent = [true, false].map(is_complete => {
      query = "version=1&form=caption&complete={is_complete}"
      scenes.send_subtitles(ann, "{post}/parts/1", query, file).status()
    })

    expect sent == [400, if is_marked { 201 } else { 400 }]
    expect scenes.help(ann, post, "caption", words).status() == 400
    expect scenes.correct(ann, post, 2, words).status() == 400
    expect ann.get(thread).json_at("posts.0.available") == "false"
  })
}
