// Follows subcontracting from one firm, in either direction. It reads only the links that it comes
// to, where chains.stet needs the whole register to be numbered first.
import ./state { Links }

// Up leads to the firms that use a firm, and down to those that it uses.
pub type Direction = up | down

// The most firms in a path, counting both ends.
pub const longest = 20

// For each firm that was reached, the firms that lead to it, from the start to itself.
pub type Paths = Map<Text, List<Text>>

// Returns a shortest path to each firm that's near enough, including the start.
pub fn from(links: Links, start: Text, direction: Direction) -> Paths {
  var found = Paths(), frontier: List<Text> = [start]
  found[start] = [start]
  for _ in 1..longest { frontier = advance(edit found, links, frontier, direction) }
  found
}

// Takes one step from each firm in `frontier`. Returns the firms that hadn't been reached before.
fn advance(edit found: Paths, links: Links, frontier: [Text], direction: Direction) -> List<Text> {
  var added = List<Text>()
  for firm in frontier {
    for next in neighbors(links, firm, direction) {
      if found.has(next) { continue }
      found[next] = found[firm] + [next]
      added.push(next)
    }
  }

  added
}

fn neighbors(links: Links, firm: Text, direction: Direction) -> List<Text> {
  match direction {
    :up => links.all_with_key(it => it.used, firm).keys().map(key => key.0)
    :down => links.all().under(firm).keys().map(key => key.1)
  }
}
