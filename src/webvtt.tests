import random
import ./scenes { one_cue }

// Each cue that's read for a clip of ten seconds.
fn cues_in(file: [u8], is_complete: Bool = false) -> List<(Int, Int, Text)> {
  read(file, 10_000, is_complete).map(cue => (cue.stretch.start_ms, cue.stretch.end_ms, cue.text))
}

// Whether the file is refused for the block that starts at this line.
fn is_bad_at(line: Int, file: [u8], is_complete: Bool = false) -> Bool {
  _ = cues_in(file, is_complete) catch e {
    return e.client_code() == "bad_subtitles" and e.public_message().contains("line {line} ")
  }

  false
}

test "a file may have a byte order mark, and any line ends" {
  (mark, end, last) = (each("", "\u{feff}"), each("\n", "\r\n", "\r"), each("", "\n", "\n\n \n"))
  file = "{mark}WEBVTT\n\n\n00:05.000 --> 00:07.000\na\nb\n\n00:02.000 --> 00:06.000\nc{last}"
  expect cues_in(file.replace("\n", end)) == [(5000, 7000, "a\nb"), (2000, 6000, "c")]
  expect is_bad_at(8, file.replace("c", "<").replace("\n", end))
}

test "all but a cue's times and words is ignored" {
  file = """
    WEBVTT - take 2 -> 3
    Kind: captions

    STYLE
    ::cue(b) \{ color: red }

    REGION
    id:top

    NOTE a < b,
    and b -> c

    NOTES 1
    00:01.000 --> 00:02.000 align:start region:top
    NOTE this

    NOTE
    00:03.000 --> 00:04.000
    b
    """
  expect cues_in(file) == [(1000, 2000, "NOTE this"), (3000, 4000, "b")]
}

test "a time may have hours, and a cue is cut at the clip's end" {
  expect cues_in(one_cue("a", "00:00:01.001-->\t0:00:02.020")) == [(1001, 2020, "a")]
  expect read(one_cue("a", "01:02:03.004 --> 23:59:59.999"), 86_400_000, false)[0].stretch
    == Stretch { start_ms: 3_723_004, end_ms: 86_399_999 }
  for end in ["00:10.000", "00:10.001", "24:00:00.001", "{"9".repeat(30)}:00:00.000"] {
    expect cues_in(one_cue("a", "00:09.999 --> {end}")) == [(9999, 10_000, "a")]
  }
}

test "a cue needs readable times, for a stretch of the clip" {
  for end in [
    "", "00:02", "00:02,000", "00:02.00", "00:02.0000", "0:02.000", "00:60.000", "60:00.000",
    "02.000", "-1:00:02.000", ":00:02.000", "0:0:00:02.000", "00:02.000x", "00:01.000", "00:00.999",
  ] {
    expect is_bad_at(3, one_cue("a", "00:01.000 --> {end}"))
  }

  expect is_bad_at(3, one_cue("a", "00:10.000 --> 00:11.000"))
    and is_bad_at(3, one_cue("a", "NOTES"))
}

test "a speaker is named, other tags are dropped, and escapes are decoded once" {
  for (sent, saved) in [
    ("<v Ann>It's <i>stuck</i>.</v>", "Ann: It's stuck."),
    ("<v.loud.first\tR&amp;D lead >Hi\n<v Bo>Ho", "R&D lead: Hi\nBo: Ho"),
    ("<v>a<v >b<lang x>c<c.v>d<00:01.500>e<1:00:00.000>", "abcde"),
    ("&lt;i&gt;a&nbsp;> b", "<i>a\u{a0}> b"),
    ("&amp;lt; &am<i>p; &quot; R&D", "&lt; &amp; \" R&D"),
    (" 門\n \n♪ ", " 門\n \n♪ "),
    ("<b>{"&amp;".repeat(10_000)}</b>", "&".repeat(10_000)),
  ] {
    expect cues_in(one_cue(sent)) == [(1000, 2000, saved)]
  }
}

// Each is followed by what it stands for, or by none if it's kept as it is.
const references: List<(Text, Text?)> = [
  ("&amp;", "&"),
  ("&#38;", "&"),
  ("&LT;", "<"),
  ("&rlm;", "\u{200f}"),
  ("&frac12;", "½"),
  ("&notin;", "∉"),
  ("&fjlig;", "fj"),
  ("&CounterClockwiseContourIntegral;", "∳"),
  ("&#X0001f600;", "😀"),
  ("&#146;", "’"),
  ("&#0;", "\u{fffd}"),
  ("&#xd800;", "\u{fffd}"),
  ("&#99999999999999999999999;", "\u{fffd}"),
  ("&notit;", none),
  ("&Amp;", none),
  ("&copy ", none),
  ("&#39 ", none),
  ("&#39a;", none),
  ("&#;", none),
  ("&#x;", none),
  ("&;", none),
  ("&門;", none),
  ("& ", none),
  ("lt;", none),
]

test "each reference that ends in ; is decoded once, whatever is beside it" {
  (first, second) = (each(references), each(references))
  expect cues_in(one_cue("a{first.0}{second.0}"))
    == [(1000, 2000, "a{first.1 else first.0}{second.1 else second.0}")]
}

test "any character can be written by its number" (char: Char, is_hex: Bool) {
  // HTML reads these numbers as other characters, as in the list above.
  if Int(char) is 0 | 0x80..=0x9f { return }

  number = if is_hex { "x{Int(char).hex(1)}" } else { "{Int(char)}" }
  expect cues_in(one_cue("<v &#{number};>a&#{number};")) == [(1000, 2000, "{char}: a{char}")]
}

const tag_names: List<Text> = ["b", "i", "u", "c", "v", "lang", "ruby", "rt"]
const other_names: List<Text> = ["", "B", "V", "br", "video", "r", "Enter", "3", "00:01.00", "&lt;"]

test "what's between < and > is dropped only if it's one of WebVTT's tags" {
  (slash, name) = (each("", "/", "//"), each(tag_names + other_names))
  (classes, words) = (each("", ".red", ".a.B", ".", "..a"), each("", " ", " think so", "\tAnn"))
  opens = slash == "" and classes is "" | ".red" | ".a.B" and (words == "" or name is "v" | "lang")
  closes = slash == "/" and classes == "" and words == ""

  file = one_cue("a<{slash}{name}{classes}{words}>z")
  if tag_names.has(name) and (opens or closes) {
    speaker = if name == "v" and not words.is_blank() { "{words.trim()}: " } else { "" }
    expect cues_in(file) == [(1000, 2000, "a{speaker}z")]
  } else {
    expect is_bad_at(3, file)
  }
}

test "a cue needs closed tags, and words that an alternative could have" {
  for words in ["", "<i></i>", "&nbsp;", "\u{200b}", "1 < 2", "1 < <b>2</b>", "1 < 2\n3 > 2"] {
    expect is_bad_at(3, one_cue(words))
  }

  for tag in ["<video x>", "<c.v d>", "<>", "</00:01.500>", "<00:01.500 a>", "< 00:01.500>"] {
    expect is_bad_at(3, one_cue("a{tag}"))
  }

  expect is_bad_at(3, one_cue("a".repeat(10_001)))
  expect is_bad_at(3, concat([one_cue("caf"), [0xe9]]))
}

test "a cue is never lost in the block before it" {
  cue = "00:03.000 --> 00:04.000\nb"
  expect is_bad_at(1, "WEBVTT\n{cue}\n\n{cue}")
  for before in ["NOTE\nabout it", "00:01.000 --> 00:02.000\na", "00:01.000 --> 00:02"] {
    expect is_bad_at(3, "WEBVTT\n\n{before}\n{cue}")
  }
}

test "an arrow may stand only between a cue's times" {
  expect is_bad_at(1, one_cue("a").replace("WEBVTT", "WEBVTT - take 2 --> 3"))
  expect is_bad_at(6, one_cue("a\n\nNOTE a < b,\nand b --> c"))
  expect is_bad_at(3, one_cue("a", "00:01.000 --> 00:02.000 00:03.000 --> 00:04.000"))
  expect is_bad_at(3, one_cue("a", "a --> b\n00:01.000 --> 00:02.000"))
    and is_bad_at(3, one_cue("a --> b"))
}

test "a file needs a header and a cue" {
  for header in ["", "\nWEBVTT", "webvtt", "WEBVTTX"] {
    expect is_bad_at(1, one_cue("a").replace("WEBVTT", header))
  }

  expect is_bad_at(1, "")
  for file in ["WEBVTT", "WEBVTT\n\nNOTE a", one_cue("[missing]")] {
    expect cues_in(file) fails error.Error { status: 400, .. }
  }
}

test "a cue that only says that it's missing is skipped, unless the file is called complete" {
  words = each("[missing]", "<i>[missing]</i> ")
  file = one_cue("[missing] it\n\n{each("00:03.000", "00:11.000")} --> 00:12.000\n{words}")
  expect cues_in(file) == [(1000, 2000, "[missing] it")]
  expect is_bad_at(6, file, is_complete: true)
}

test "the first bad block is named, whatever is wrong with a later one" {
  expect is_bad_at(3, one_cue("a", "late\n00:11.000 --> 00:12.000") + "\n\nunreadable")
}

// What the refusal of a complete file says is wrong with its first cue.
fn fault_in(file: [u8]) -> Text {
  _ = cues_in(file, is_complete: true) catch e {
    return e.public_message().trim_prefix("The block at line 3 ").trim_suffix(".")
  }

  "nothing"
}

test "a cue's arrows are judged first, then its times, its words, and its stretch" {
  (stray, unreadable) =
    ("has a stray -->, or a cue with no empty line before it", "has no readable times")
  (late, too_long) = ("00:12.000 --> 00:11.000", "\u{200b}".repeat(4_000))
  expect fault_in(one_cue("< -->", "1 --> 2")) == stray
  expect fault_in(one_cue("<", "a\nb\n1 --> 2")) == stray
  for times in ["no arrow", "1 --> 2", "{late} -->"] {
    expect fault_in(one_cue("<", times)) == unreadable
  }

  expect fault_in(concat([one_cue("<", late), [0xe9]])) == "isn't UTF-8"
  for (words, fault) in [
    ("< <x>", "has a < that isn't closed"),
    ("<x> <", "has a < that doesn't start one of WebVTT's tags"),
    ("[missing]{too_long}", "is marked as missing, so the file isn't complete"),
    (too_long, "needs words to read"),
    ("a{too_long}", "has over 10,000 bytes of words"),
    ("a", "starts after the clip has ended"),
  ] {
    expect fault_in(one_cue(words, late)) == fault
  }

  expect fault_in(one_cue("a", "00:02.000 --> 00:01.000")) == "has to end after it starts"
}

const scraps: List<Text> = [
  "\n",
  "\r",
  "\n\n00:01.000 --> 00:02.000\n",
  "00:",
  "09.000",
  "-->",
  " ",
  "<",
  "<v ",
  ">",
  "&lt;",
  "門",
  "NOTE",
  "[missing]",
  ".",
]

test "any file is read or refused" (picks: List<u8>, noise: List<u8>) {
  picked = picks.map(pick => scraps[Int(pick) % scraps.size]).join("")
  _ = cues_in(concat([one_cue(picked), noise])) catch e {
    expect e.client_code() == "bad_subtitles"
    return
  }
}

// What a line may start with, and what may follow it there.
const openings: List<Text> = [
  "",
  "",
  "",
  "NOTE",
  "STYLE",
  "REGION",
  "words",
  "00:01.000 --> 00:02.000",
]

const endings: List<Text> = [
  "",
  "",
  "",
  " a",
  " -->",
  "00:03,000 --> 00:04,000",
  " 00:03.000 --> 00:04.000",
]

test "a file that's taken has a cue for each of its arrows" {
  var rng = random.new(1), taken = 0
  for _ in 0..20_000 {
    var file = "WEBVTT"
    for line in 0..=rng.below(5) {
      if line > 0 { file.add("\n{openings[rng.below(openings.size)]}") }
      file.add(endings[rng.below(endings.size)])
    }

    file.add("\n\n00:05.000 --> 00:06.000\nthe end")
    cues = cues_in(file, is_complete: rng.chance(0.5)) catch _ { continue }
    if cues.size != file.count("-->") { panic("an arrow was passed over in {file}") }
    taken += 1
  }

  expect taken > 1_000
}

test "a cue is written with its hours" {
  stretch = Stretch { start_ms: 3_723_004, end_ms: 86_400_000 }
  expect write([Cue { id: 7, stretch, words: "\ra\r \n\n&lt;\n" }]).utf8()
    == "WEBVTT\n\n7\n01:02:03.004 --> 24:00:00.000\na\n \n&amp;lt;\n"
}

test "whatever a cue says, it's read back as one cue" (sent: List<(Stretch, Text, List<u8>)>) {
  cues = sent.map(((stretch, text, picks)) => Cue {
    id: 2,
    stretch,
    words: picks.first_items(50).map(pick => scraps[Int(pick) % scraps.size]).join("")
      + "a{text.first_bytes(1000)}",
  })

  if cues.is_empty() { return }
  read_back = read(write(cues), 86_400_000, is_complete: true)
  expect read_back.map(cue => cue.stretch) == cues.map(cue => cue.stretch)
  for i, cue in cues {
    lines = cue.words.replace("\r", "\n").split('\n').filter(line => line != "").join("\n")
    expect read_back[i].text == lines
  }
}
