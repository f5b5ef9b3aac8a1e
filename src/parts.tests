import ./forms { Forms }
import ./stretches { Position }

const blind: Forms = [:audio, :description, :transcript]
const deaf: Forms = [:image, :video, :description, :caption]
const deafblind: Forms = [:description, :transcript]
const clip = Clip { file: "f", duration_ms: 100 }

// The content is set in version 1, and the alternatives are added in versions 2, 3 and so on.
fn part_with(content: Content, added: [(AlternativeForm, Position, Position)]) -> Part {
  var part = Part { content, is_essential: true, set_in: 1 }
  for i, (form, start_ms, end_ms) in added {
    stretch = Stretch { start_ms, end_ms }
    part.alternatives.push(Alternative { id: i + 2, form, stretch, author: "bo" })
  }

  part
}

expect part_with(:text(Writing { text: "hello" }), []).is_covered([], 1)
expect Words.of(" \n\u{a0}") is none

test "a screenshot needs a description, but only for those who don't accept images" {
  screenshot = Content.image(Picture { file: "f" })
  expect part_with(screenshot, []).is_covered(deaf, 9)
  expect not part_with(screenshot, []).is_covered(blind, 9)
  expect part_with(screenshot, [(:description, 0, 1)]).is_covered(blind, 9)
}

test "a video's picture and sound are covered separately" {
  captioned = part_with(:video(clip), [(:caption, 0, 100)])
  expect captioned.is_covered(deaf, 9) and not captioned.is_covered(blind, 9)

  described = part_with(:video(clip), [(:description, 0, 100)])
  expect described.is_covered(blind, 9) and not described.is_covered(deaf, 9)
  expect not described.is_covered(deafblind, 9)
  expect part_with(:silent_video(clip), []).is_covered(deaf, 9)
}

test "stretches add up across the forms that the reader accepts, and no others" {
  part =
    part_with(:audio(clip), [(:caption, 0, 40), (:transcript, 40, 60), (:description, 61, 100)])
  expect part.missing(:audio, deaf, 9) == [Stretch { start_ms: 40, end_ms: 61 }]
  expect part.missing(:audio, [:caption, :transcript, :description], 9)
    == [Stretch { start_ms: 60, end_ms: 61 }]
}

test "an alternative doesn't count before it was added, or once the content is newer" {
  part = part_with(:audio(clip), [(:caption, 0, 100)])
  expect part.is_covered(deaf, 2) and not part.is_covered(deaf, 1)
  expect not Part { ..part, set_in: 3 }.is_covered(deaf, 3)
}

test "an older part's alternatives keep their stretches, unless they were of an image" {
  (screenshot, sound) = (Content.image(Picture { file: "f" }), Content.audio(clip))
  (current, stale, start) = (1, 2, Stretch { start_ms: 0, end_ms: 40 })
  cases: List<(Content, Version, AlternativeForm, Stretch, Stretch?)> = [
    (screenshot, current, :description, only_instant, none),
    (sound, current, :description, only_instant, only_instant),
    (sound, stale, :description, only_instant, none),
    (sound, stale, :caption, only_instant, only_instant),
    (screenshot, stale, :description, start, start),
  ]

  for (content, set_in, form, saved, expected) in cases {
    alternative = AlternativeV1 { added_in: 2, form, stretch: saved, author: "bo" }
    part = PartV1 { content, is_essential: true, set_in, alternatives: [alternative] }
    expect alternative.upgraded(part)
      == Alternative { id: 2, form, stretch: expected, author: "bo" }
  }
}
