import json
import sim
import unicode
import server/scenarios
import ./scenes { screenshot, sign_up, start_thread, text, with_server }

// Sends these words to each place that takes some, and returns the statuses.
fn statuses_for(words: Str) -> List<Int> {
  ann = sign_up("ann")
  post = "{start_thread(ann, [screenshot(ann), text("look")])}/posts/1"
  replies = [
    ann.post("/threads", "\{\"title\":{json.quote(words)},\"parts\":[{text("a")}]}"),
    ann.post("/threads", "\{\"title\":\"A bug\",\"parts\":[{text(words)}]}"),
    ann.post("{post}/replies", "\{\"parts\":[{text("a")},{text(words)}]}"),
    ann.put("{post}/parts/2", text(words)),
    scenes.help(ann, post, "description", words),
  ]

  replies.map(reply => reply.status())
}

// Unicode's names for the kinds of character that aren't drawn, spoken or brailled.
type Unseen = white_space | control | default_ignorable_code_point
type Picks = List<(Unseen, u8, u16)> where it.size <= 4

fn text_of(picks: Picks) -> Text {
  var picked = ""
  for (kind, range, offset) in picks {
    bounds = unicode.property_ranges(kind.name) else panic("a property's name")
    at = 2 * (Int(range) % (bounds.size / 2))
    code = bounds[at] + Int(offset) % (bounds[at + 1] - bounds[at] + 1)
    picked.push_char(Char.of(u32(code)) else panic("not a surrogate"))
  }

  picked
}

test "text with nothing to read is refused everywhere" (picks: Picks) with scenarios {
  with_server(() => {
    expect statuses_for(text_of(picks)) == [400, 400, 400, 400, 400]
  })
}

// The last two are a joined emoji, and a code point that a later Unicode may assign.
test "one character to read is enough" (before: Picks, after: Picks) with scenarios {
  seen = sim.one_of(["a", "7", "…", "♪", "門", "ש", "⠁", "\u{1f9d1}\u{200d}\u{1f9af}", "\u{1fbff}"])
  with_server(() => {
    expect statuses_for(text_of(before) + seen + text_of(after)) == [201, 201, 201, 204, 201]
  })
}
