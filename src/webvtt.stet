// The WebVTT format of subtitle files.
import error { Sentence }
import html
import ./legible { is_legible, is_missing_mark }
import ./parts { Version }
import ./stretches { Length, Position, Stretch }
import ./submissions { NewCue, NewWords }

const spaces = ascii_set(" \t")

// ## Reading

// Some lines with no empty one among them, and the number of the first.
data Block { line: Int, lines: [[u8]] }

// Returns the cues to save for a clip of this length, in the file's order.
pub fn read(file: [u8], length: Length, is_complete: Bool) -> List<NewCue> {
  text = (file.strip_prefix("\u{feff}") else file).replace("\r\n", "\n").replace("\r", "\n")
  lines = text.split('\n').list()
  if not starts_with_word(lines[0], "WEBVTT") { fail bad_block(1, "isn't a WEBVTT header") }

  var cues = List<NewCue>(), at = 0
  while at < lines.size {
    size = lines[at..].find_where(line => line.is_empty()) else lines.size - at
    block = Block { line: at + 1, lines: lines[at..at + size] }
    if block.cue(length, is_complete) is some(cue) { cues.push(cue) }
    at += size + 1
  }

  error.check(not cues.is_empty(), "The file has no cue to save.", code: "bad_subtitles")
  cues
}

fn bad_block(line: Int, fault: Sentence) -> error.Error {
  error.bad_request("The block at line {line} {fault}.", code: "bad_subtitles")
}

fn starts_with_word(line: [u8], word: Str) -> Bool {
  line.strip_prefix(word) is some(rest) and (rest.is_empty() or spaces.has(rest[0]))
}

// Returns none for a block that has nothing to save.
fn Block.cue(self, length: Length, is_complete: Bool) -> NewCue? {
  if @lines.all(line => line.trim().is_empty()) { return none }

  // A cue's times come first, or else after its identifier.
  at = @lines.find_where(line => line.contains("-->")) else {
    if @line == 1 or ["NOTE", "STYLE", "REGION"].any(word => starts_with_word(@lines[0], word)) {
      return none
    }

    fail bad_block(@line, "has no readable times")
  }

  // Otherwise a cue could be lost, and its stretch then be taken for a pause.
  if @line == 1 or at > 1 or @lines.count(line => line.contains("-->")) > 1 {
    fail bad_block(@line, "has a stray -->, or a cue with no empty line before it")
  }

  (start_ms, end_ms) = times_in(@lines[at]) else fail bad_block(@line, "has no readable times")
  Wording { named, said } = @wording_from(at + 1)
  if is_missing_mark(said) {
    if is_complete {
      fail bad_block(@line, "is marked as missing, so the file isn't complete")
    }

    return none
  }

  if not is_legible(said) { fail bad_block(@line, "needs words to read") }
  text = NewWords.of(named) else fail bad_block(@line, "has over 10,000 bytes of words")
  if start_ms >= length { fail bad_block(@line, "starts after the clip has ended") }
  if start_ms >= end_ms { fail bad_block(@line, "has to end after it starts") }
  NewCue { stretch: Stretch { start_ms, end_ms: min(end_ms, length) }, text }
}

// Reads a line such as "00:01.000 --> 00:03.000 align:start".
fn times_in(line: [u8]) -> (Size, Size)? {
  (before, some(after)) = line.cut_bytes("-->") else return none
  if after.contains("-->") { return none }
  (try time_in(before.trim()), try time_in(try after.words().first()))
}

// A cue may run any distance past its clip's end, and no clip is this long.
const hours_past_any_clip = 25

fn time_in(text: [u8]) -> Size? {
  (clock, fraction) = text.cut('.')
  (hours, minutes, seconds) = match clock.split(':').list() {
    [m, s] => (0, m, s)
    [h, m, s] => (min(try h.parse_size_clamped(10), hours_past_any_clip), m, s)
    else => return none
  }

  whole_minutes = hours * 60 + try number_in(minutes, digits: 2, limit: 60)
  whole_seconds = whole_minutes * 60 + try number_in(seconds, digits: 2, limit: 60)
  whole_seconds * 1000 + try number_in(try fraction, digits: 3, limit: 1000)
}

fn number_in(text: [u8], digits: Int, limit: Int) -> Size? {
  number = try text.parse_digits(10)
  if text.size == digits and number < limit { number } else { none }
}

// A cue without its markup. It's saved with its speakers' names, but judged by what they said.
data Wording { named: Text = "", said: Text = "" }

fn Wording.add(edit self, words: Str) {
  @named.add(words)
  @said.add(words)
}

fn Block.wording_from(self, first: Size) -> Wording {
  var wording = Wording {}
  for i, line in @lines[first..] {
    if i > 0 { wording.add("\n") }
    pieces = (line.utf8() else fail bad_block(@line, "isn't UTF-8")).split('<').list()
    wording.add(unescaped(pieces[0]))
    for piece in pieces[1..] {
      (tag, some(after)) = piece.cut('>') else fail bad_block(@line, "has a < that isn't closed")
      if not is_tag(tag) {
        fail bad_block(@line, "has a < that doesn't start one of WebVTT's tags")
      }

      if speaker_in(tag) is some(speaker) { wording.named.add("{unescaped(speaker)}: ") }
      wording.add(unescaped(after))
    }
  }

  wording
}

// Anything else between < and > could be words, which mustn't be dropped.
fn is_tag(tag: Str) -> Bool {
  if tag.strip_prefix("/") is some(closed) { return is_tag_name(closed) }
  if time_in(tag) is not none { return true }

  head = tag[..tag.find_in(spaces) else tag.size]
  name = head.cut('.').0
  is_tag_name(name)
    and head.split('.').all(class => not class.is_empty())
    and (head == tag or name is "v" | "lang")
}

fn is_tag_name(name: Str) -> Bool { name is "b" | "i" | "u" | "c" | "v" | "lang" | "ruby" | "rt" }

// Reads a tag such as "v Ann", or "v.loud Ann" with a class.
fn speaker_in(tag: Str) -> Str? {
  at = try tag.find_in(spaces)
  speaker = tag[at..].trim()
  if tag[..at].cut('.').0 == "v" and not speaker.is_empty() { speaker } else { none }
}

// `html.unescape` would also decode a reference with no `;`, as in "&copy 2".
fn unescaped(text: Str) -> Text {
  pieces = text.split('&').list()
  var plain = copy pieces[0]
  for piece in pieces[1..] {
    if html.parse_reference(piece, in_attribute: false) is some((meaning, size))
        and piece[size - 1] == ';' {
      plain.add(meaning)
      plain.add(piece[size..])
    } else {
      plain.add("&{piece}")
    }
  }

  plain
}

// ## Writing

pub data Cue { id: Version?, stretch: Stretch, words: Text }

pub fn write(cues: [Cue]) -> List<u8> {
  var file = copy "WEBVTT\n".bytes
  for cue in cues {
    file.push('\n')
    if cue.id is some(id) { file.extend("{id}\n") }
    file.extend("{timestamp(cue.stretch.start_ms)} --> {timestamp(cue.stretch.end_ms)}\n")
    file.append(lines_of(cue.words))
  }

  file
}

fn timestamp(ms: Position) -> Text {
  (hours, minutes, seconds) = (ms / 3_600_000, ms / 60_000 % 60, ms / 1000 % 60)
  "{hours.zero_pad(2)}:{minutes.zero_pad(2)}:{seconds.zero_pad(2)}.{(ms % 1000).zero_pad(3)}"
}

// Returns a cue's words as they're written, with an LF after each line.
fn lines_of(words: [u8]) -> List<u8> {
  // An empty line would end the cue, a `-->` would start another, and a `<` would hide what
  // follows.
  claim every byte in result { byte is not '\r' | '<' | '>' }
  claim every i, byte in result {
    if byte == '\n' { i > 0 and result[i - 1] != '\n' }
  }

  claim result.is_empty() or result.last() == '\n'

  var lines = List<u8>()
  for byte in words {
    match byte {
      '&' => lines.extend("&amp;")
      '<' => lines.extend("&lt;")
      '>' => lines.extend("&gt;")
      '\r' | '\n' => end_line(edit lines)
      else => lines.push(byte)
    }
  }

  end_line(edit lines)
  lines
}

fn end_line(edit lines: List<u8>) {
  if lines.last() is some(last) and last != '\n' { lines.push('\n') }
}
