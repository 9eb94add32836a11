// Follows subcontracting from one firm, in either direction. It reads only the links that it comes
// to, where chains.stet needs the whole register to be numbered first.
import ./register { joins }
import ./state { Links }

// Up leads to the firms that use a firm, and down to those that it uses.
pub type Direction = up | down

// The most firms in a path, counting both ends.
pub const longest = 20

// For each firm that was reached, the firms that lead to it, from the start to itself.
pub type Paths = Map<Text, List<Text>>

spec fn is_step(links: Links, direction: Direction, firm: Text, next: Text) -> Bool {
  if direction is :up { joins(links, next, firm) } else { joins(links, firm, next) }
}

pub spec fn is_path(
  links: Links,
  direction: Direction,
  path: [Text],
  start: Text,
  end: Text,
) -> Bool {
  path.size > 0
    and path[0] == start
    and path[path.size - 1] == end
    and every i in 1..path.size { is_step(links, direction, path[i - 1], path[i]) }
}

pub spec fn are_real(
  found: Paths,
  links: Links,
  start: Text,
  direction: Direction,
  most: Int,
) -> Bool {
  every firm: Text {
    if found.get(firm) is some(path) {
      path.size <= most and is_path(links, direction, path, start, firm)
    }
  }
}

// Whether the firm was reached, by a path of at most this many firms.
pub spec fn is_within(found: Paths, firm: Text, most: Int) -> Bool {
  found.get(firm) is some(path) and path.size <= most
}

// Whether every step has been taken from the firms whose paths are shorter than this.
spec fn is_followed(found: Paths, links: Links, direction: Direction, length: Int) -> Bool {
  every firm: Text, next: Text {
    if found.get(firm) is some(path)
        and path.size < length
        and is_step(links, direction, firm, next) {
      is_within(found, next, path.size + 1)
    }
  }
}

// Whether these are all real, and none is missing or longer than it has to be.
pub spec fn are_shortest(found: Paths, links: Links, start: Text, direction: Direction) -> Bool {
  are_real(found, links, start, direction, 20)
    and is_within(found, start, 1)
    and is_followed(found, links, direction, 20)
}

pub proof fn a_short_path_is_found(
  found: Paths,
  links: Links,
  direction: Direction,
  path: [Text],
  start: Text,
  end: Text,
) {
  require are_shortest(found, links, start, direction)
  require is_path(links, direction, path, start, end), path.size <= 20
  claim is_within(found, end, path.size)
  decreases path.size

  if path.size > 1 {
    a_short_path_is_found(
      found,
      links,
      direction,
      path[..path.size - 1],
      start,
      path[path.size - 2],
    )
  }
}

// Returns a shortest path to each firm that's near enough, including the start.
pub fn from(links: Links, start: Text, direction: Direction) -> Paths {
  claim are_shortest(result, links, start, direction)

  var found = Paths(), frontier: List<Text> = [start]
  found[start] = [start]
  for length in 1..longest {
    invariant are_real(found, links, start, direction, length) and is_within(found, start, 1)
    invariant is_followed(found, links, direction, length)
    invariant every firm: Text { frontier.has(firm) == (found.get(firm)?.size == length) }

    frontier = advance(edit found, links, frontier, direction)
  }

  found
}

// Whether the only change is that the firms in `added` were reached, by a step from `frontier`.
spec fn extends(
  now: Paths,
  was: Paths,
  links: Links,
  direction: Direction,
  frontier: [Text],
  added: [Text],
) -> Bool {
  every next: Text {
    if added.has(next) {
      not was.has(next) and now.get(next) is some(path) and any firm in frontier {
        was.get(firm) is some(start)
          and path == start + [next]
          and is_step(links, direction, firm, next)
      }
    } else {
      now.get(next) == was.get(next)
    }
  }
}

// Takes one step from each firm in `frontier`. Returns the firms that hadn't been reached before.
fn advance(edit found: Paths, links: Links, frontier: [Text], direction: Direction) -> List<Text> {
  proved require every firm in frontier { found.has(firm) }
  claim extends(found, old found, links, direction, frontier, result)
  claim every firm in frontier {
    every next: Text {
      if is_step(links, direction, firm, next) { found.has(next) }
    }
  }

  var added = List<Text>()
  for firm in frontier {
    for next in neighbors(links, firm, direction) {
      if found.has(next) { continue }
      found[next] = found[firm] + [next]
      added.push(next)
    }
  }

  added
}

fn neighbors(links: Links, firm: Text, direction: Direction) -> List<Text> {
  claim every next: Text { result.has(next) == is_step(links, direction, firm, next) }

  match direction {
    :up => links.all_with_key(it => it.used, firm).keys().map(key => key.0)
    :down => links.all().under(firm).keys().map(key => key.1)
  }
}
