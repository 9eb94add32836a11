import server/store
import ./state { Link }

// Has each firm in each of these chains use the next.
fn linking(chains: [Str]) -> Links {
  var links: Links = store.Table()
  for chain in chains {
    firms = chain.words().list()
    for i in 1..firms.size { links.put((firms[i - 1], firms[i]), Link {}) }
  }

  links
}

fn shown(found: Paths) -> List<Text> { found.values().map(path => path.join(" ")).sorted() }

test "each firm is reached once, by a shortest path, and only in the direction that's asked for" {
  links = linking(["a b c d e", "a d", "e c"])
  expect shown(from(links, "b", :down)) == ["b", "b c", "b c d", "b c d e"]
  expect shown(from(links, "d", :up)) == ["d", "d a", "d c", "d c b", "d c e"]
  expect shown(from(links, "a", :up)) == ["a"]
}

test "a path has up to 20 firms" {
  links = linking([List.filled_by(21, n => "f{n + 1}").join(" ")])
  (down, up) = (from(links, "f1", :down), from(links, "f21", :up))
  expect down["f20"].size == 20 and not down.has("f21")
  expect up["f2"].size == 20 and not up.has("f1")
}
