// Reading all of a list from the server, a few items at a time.
import json
import server/scenarios { TestClient }
import ./world { World }

// Follows a list from its first page to its last, and returns each item's JSON.
pub fn all_pages(world: World, client: TestClient, path: Str, list: Str) -> List<Text> {
  var items = List<Text>(), from = ""
  loop {
    page = json.parse(client.get("{path}?limit={world.page_size()}&from={from}").body)
    found = page.at(list).items().map(item => item.json().text())
    items.extend(found)
    from = page.at("next").opt_text() else return items
    expect found.size == world.page_size()
  }
}

// Returns each post's JSON, in the order of `posts`.
pub fn fetch_posts(world: World, client: TestClient) -> List<Text> {
  var fetched: List<Text> = List.filled(world.posts.size, "")
  for thread in world.threads() {
    (indexes, shown) =
      (world.indexes_in(thread), all_pages(world, client, "/threads/{thread.id}", "posts"))
    expect shown.size == indexes.size
    for at, index in indexes { fetched[index] = shown[at] }
  }

  fetched
}
