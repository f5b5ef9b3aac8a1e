import format
import ./parts { Picture, Writing }

fn listed(content: Content, essential: Bool = true) -> NewPart {
  NewPart { content: format.Flat(content), essential }
}

fn post_of(new_parts: NewParts) -> Post { Post("ann", Moment.epoch(), none, new_parts) }

const greeting = Content.text(Writing { text: "hello" })
const screenshot = Content.image(Picture { file: "f" })

test "only essential parts decide whether a post is available" {
  expect not post_of([listed(greeting), listed(screenshot)]).is_available([])
  expect post_of([listed(greeting), listed(screenshot)]).is_available([:image])
  expect post_of([listed(greeting), listed(screenshot, essential: false)]).is_available([])
}

expect post_of([listed(screenshot, essential: false)]) fails error.Error { status: 400, .. }

test "a post has at most 2,000 current alternatives" {
  var post = post_of([listed(screenshot)])
  description = NewAlternative { version: 1, form: :description, text: "a door", stretch: none }
  for _ in 0..2_000 { _ = post.add_alternative("bo", 1, description) }
  expect post.add_alternative("bo", 1, description) fails error.Error { status: 409, .. }
  expect post.add_alternative("bo", 2, description) fails error.Error { status: 404, .. }
}

test "a post's last essential part can't be made optional" {
  var post = post_of([listed(greeting), listed(screenshot)])
  _ = post.replace_part("ann", 2, listed(screenshot, essential: false))
  expect post.is_available([])
  expect post.replace_part("ann", 1, listed(greeting, essential: false)) fails error.Error {
    status: 400,
    ..,
  }
}
