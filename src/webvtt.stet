// The WebVTT format of subtitle files.
import error { Sentence }
import html
import ./legible { is_legible, is_missing_mark }
import ./parts { Version }
import ./stretches { Length, Position, Stretch }
import ./submissions { NewCue, NewWords }

const spaces = ascii_set(" \t")

// ## Reading

// Some lines with no empty one among them. `starts_at` is the first one's number in the file.
data Block { starts_at: Int, lines: [[u8]] }

// Returns the cues to save for a clip of this length, in the file's order.
pub fn read(file: [u8], length: Length, is_complete: Bool) -> List<NewCue> {
  text = (file.strip_prefix("\u{feff}") else file).replace("\r\n", "\n").replace("\r", "\n")
  lines = text.split('\n').list()
  if not starts_with_word(lines[0], "WEBVTT") { fail bad_block(1, "isn't a WEBVTT header") }

  var cues = List<NewCue>(), at = 0
  while at < lines.size {
    size = lines[at..].find_where(line => line.is_empty()) else lines.size - at
    block = Block { starts_at: at + 1, lines: lines[at..at + size] }
    if block.cue(length, is_complete) is some(cue) { cues.push(cue) }
    at += size + 1
  }

  error.check(not cues.is_empty(), "The file has no cue to save.", code: "bad_subtitles")
  cues
}

fn bad_block(line: Int, fault: Sentence) -> error.Error {
  error.bad_request("The block at line {line} {fault}.", code: "bad_subtitles")
}

fn Block.refusal(self, fault: Sentence) -> error.Error { bad_block(@starts_at, fault) }

fn starts_with_word(line: [u8], word: Str) -> Bool {
  line.strip_prefix(word) is some(rest) and (rest.is_empty() or spaces.has(rest[0]))
}

// Returns none for a block that has nothing to save. Of several faults, the first here is reported.
fn Block.cue(self, length: Length, is_complete: Bool) -> NewCue? {
  if @is_ignored() { return none }

  arrow = @only_arrow()
  (start_ms, end_ms) = arrow.times() else fail @no_times()
  text = try @words_from(arrow.index + 1, is_complete)
  NewCue { stretch: @stretch_within(length, start_ms, end_ms), text }
}

// The header, a note and the like are ignored unless they have an arrow, which may be a cue's.
fn Block.is_ignored(self) -> Bool {
  if @lines.all(line => line.trim().is_empty()) { return true }

  is_aside =
    @is_header() or ["NOTE", "STYLE", "REGION"].any(word => starts_with_word(@lines[0], word))
  is_aside and not @lines.any(has_arrow)
}

fn Block.is_header(self) -> Bool { @starts_at == 1 }

// ## Reading a cue's times

// A `-->`, with the index of its line in a block, and the rest of that line.
data Arrow { index: Size, before: [u8], after: [u8] }

fn has_arrow(text: [u8]) -> Bool { text.contains("-->") }

// A cue has one arrow, in its first line or else after its identifier. If any other were let by, a
// cue could be lost, and its stretch then be taken for a pause.
fn Block.only_arrow(self) -> Arrow {
  index = @lines.find_where(has_arrow) else fail @no_times()
  if @is_header() or index > 1 or @lines[index + 1..].any(has_arrow) {
    fail @refusal("has a stray -->, or a cue with no empty line before it")
  }

  (before, some(after)) = @lines[index].cut_bytes("-->") else panic("the line has an arrow")
  if has_arrow(after) { fail @no_times() }
  Arrow { index, before, after }
}

fn Block.no_times(self) -> error.Error { @refusal("has no readable times") }

// Reads a line such as "00:01.000 --> 00:03.000 align:start".
fn Arrow.times(self) -> (Size, Size)? {
  (try time_in(@before.trim()), try time_in(try @after.words().first()))
}

// A cue is cut at the clip's end.
fn Block.stretch_within(self, length: Length, start_ms: Size, end_ms: Size) -> Stretch {
  if start_ms >= length { fail @refusal("starts after the clip has ended") }
  if start_ms >= end_ms { fail @refusal("has to end after it starts") }
  Stretch { start_ms, end_ms: min(end_ms, length) }
}

// A cue may run any distance past its clip's end, and no clip is this long.
const hours_past_any_clip = 25

fn time_in(text: [u8]) -> Size? {
  (clock, fraction) = text.cut('.')
  (hours, minutes, seconds) = match clock.split(':').list() {
    [m, s] => (0, m, s)
    [h, m, s] => (min(try h.parse_size_clamped(10), hours_past_any_clip), m, s)
    else => return none
  }

  whole_minutes = hours * 60 + try number_in(minutes, digits: 2, limit: 60)
  whole_seconds = whole_minutes * 60 + try number_in(seconds, digits: 2, limit: 60)
  whole_seconds * 1000 + try number_in(try fraction, digits: 3, limit: 1000)
}

fn number_in(text: [u8], digits: Int, limit: Int) -> Size? {
  number = try text.parse_digits(10)
  if text.size == digits and number < limit { number } else { none }
}

// ## Reading a cue's words

// Returns none for a cue that only marks its stretch as missing.
fn Block.words_from(self, first: Size, is_complete: Bool) -> NewWords? {
  Wording { named, said } = @wording_from(first)
  if is_missing_mark(said) {
    if is_complete {
      fail @refusal("is marked as missing, so the file isn't complete")
    }

    return none
  }

  if not is_legible(said) { fail @refusal("needs words to read") }
  NewWords.of(named) else fail @refusal("has over 10,000 bytes of words")
}

// A cue without its markup. It's saved with its speakers' names, but judged by what they said.
data Wording { named: Text = "", said: Text = "" }

fn Wording.add(edit self, words: Str) {
  @named.add(words)
  @said.add(words)
}

fn Block.wording_from(self, first: Size) -> Wording {
  var wording = Wording {}
  for i, line in @lines[first..] {
    if i > 0 { wording.add("\n") }
    pieces = (line.utf8() else fail @refusal("isn't UTF-8")).split('<').list()
    wording.add(unescaped(pieces[0]))
    for piece in pieces[1..] {
      (inside, some(after)) = piece.cut('>') else fail @refusal("has a < that isn't closed")
      tag = tag_in(inside) else fail @refusal("has a < that doesn't start one of WebVTT's tags")
      if tag is :speaker(name) { wording.named.add("{unescaped(name)}: ") }
      wording.add(unescaped(after))
    }
  }

  wording
}

// All that's kept of a tag is a speaker's name.
type Tag = speaker(Str) | other

// Reads what's between < and >, such as "/i", "00:01.500" or "v.loud Ann". Returns none if it isn't
// one of WebVTT's tags, since it could then be words, which mustn't be dropped.
fn tag_in(inside: Str) -> Tag? {
  if inside.strip_prefix("/") is some(closed) {
    return if is_tag_name(closed) { :other } else { none }
  }

  if time_in(inside) is not none { return :other }

  space = inside.find_in(spaces) else inside.size
  (head, words) = (inside[..space], inside[space..])
  name = head.cut('.').0
  is_valid = is_tag_name(name)
    and head.split('.').all(class => not class.is_empty())
    and (words.is_empty() or name is "v" | "lang")
  if not is_valid { return none }

  speaker = words.trim()
  if name == "v" and not speaker.is_empty() { :speaker(speaker) } else { :other }
}

fn is_tag_name(name: Str) -> Bool { name is "b" | "i" | "u" | "c" | "v" | "lang" | "ruby" | "rt" }

// `html.unescape` would also decode a reference with no `;`, as in "&copy 2".
fn unescaped(text: Str) -> Text {
  pieces = text.split('&').list()
  var plain = copy pieces[0]
  for piece in pieces[1..] {
    if html.parse_reference(piece, in_attribute: false) is some((meaning, size))
        and piece[size - 1] == ';' {
      plain.add(meaning)
      plain.add(piece[size..])
    } else {
      plain.add("&{piece}")
    }
  }

  plain
}

// ## Writing

pub data Cue { id: Version?, stretch: Stretch, words: Text }

pub fn write(cues: [Cue]) -> List<u8> {
  var file = copy "WEBVTT\n".bytes
  for cue in cues {
    file.push('\n')
    if cue.id is some(id) { file.extend("{id}\n") }
    file.extend("{timestamp(cue.stretch.start_ms)} --> {timestamp(cue.stretch.end_ms)}\n")
    file.append(lines_of(cue.words))
  }

  file
}

fn timestamp(ms: Position) -> Text {
  (hours, minutes, seconds) = (ms / 3_600_000, ms / 60_000 % 60, ms / 1000 % 60)
  "{hours.zero_pad(2)}:{minutes.zero_pad(2)}:{seconds.zero_pad(2)}.{(ms % 1000).zero_pad(3)}"
}

// Returns a cue's words as they're written, with an LF after each line.
fn lines_of(words: [u8]) -> List<u8> {
  // An empty line would end the cue, a `-->` would start another, and a `<` would hide what
  // follows.
  claim every byte in result { byte is not '\r' | '<' | '>' }
  claim every i, byte in result {
    if byte == '\n' { i > 0 and result[i - 1] != '\n' }
  }

  claim result.is_empty() or result.last() == '\n'

  var lines = List<u8>()
  for byte in words {
    match byte {
      '&' => lines.extend("&amp;")
      '<' => lines.extend("&lt;")
      '>' => lines.extend("&gt;")
      '\r' | '\n' => end_line(edit lines)
      else => lines.push(byte)
    }
  }

  end_line(edit lines)
  lines
}

fn end_line(edit lines: List<u8>) {
  if lines.last() is some(last) and last != '\n' { lines.push('\n') }
}
