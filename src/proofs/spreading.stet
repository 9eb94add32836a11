// What each part of spreading does, and why two searches from a link find every chain through it.
part of spreading

// Whether `after` is `before` with edits that leave the exposures alone.
pub spec fn has_same_origin(after: State, before: State) -> Bool {
  after.log.has_same_origin(before.log)
    and after.subcontractors.has_same_origin(before.subcontractors)
    and identical(after.exposures, before.exposures)
}

// Whether the only change is to add exposures that are well founded.
spec fn only_exposes(was: State, now: State, today: Day) -> Bool {
  identical(now, State { ..was, exposures: now.exposures })
    and now.exposures.has_same_origin(was.exposures)
    and every firm: Text, id: Text {
      if was.exposures.row((firm, id)) is not none {
        now.exposures.row((firm, id)) == was.exposures.row((firm, id))
      } else if now.exposures.row((firm, id)) is some(exposure) {
        is_founded(was, firm, id, exposure, today)
      }
    }
}

spec fn is_new_only_for(was: State, now: State, source: Text, id: Text) -> Bool {
  every firm: Text, other: Text {
    if was.exposures.row((firm, other)) is none and now.exposures.row((firm, other)) is some(new) {
      other == id and new.source == source
    }
  }
}

spec fn is_new_only_if_recent(was: State, now: State, today: Day) -> Bool {
  every firm: Text, id: Text {
    if was.exposures.row((firm, id)) is none and now.exposures.row((firm, id)) is some(new) {
      is_recent(was, new.source, id, today)
    }
  }
}

// Whether each of `users` is exposed, if it's near enough with this many more firms in its chain.
spec fn has_exposed(state: State, source: Text, id: Text, users: Paths, more: Int) -> Bool {
  every firm: Text {
    if firm != source and is_within(users, firm, 20 - more) {
      state.exposures.row((firm, id)) is not none
    }
  }
}

spec fn has_exposed_users(state: State, source: Text, id: Text) -> Bool {
  every firm: Text, chain: List<Text> {
    if major_at(state.log, source, id) is not none and is_near(state, chain, firm, source) {
      state.exposures.row((firm, id)) is not none
    }
  }
}

// Whether each firm is exposed that has a chain to a recent incident through this link.
spec fn has_followed_link(state: State, user: Text, used: Text, today: Day) -> Bool {
  every source: Text, id: Text, firm: Text, chain: List<Text> {
    if is_recent(state, source, id, today) and is_near(state, chain, firm, source) {
      every i in 1..chain.size {
        if chain[i - 1] == user and chain[i] == used { state.exposures.row((firm, id)) is not none }
      }
    }
  }
}

// Whether each of these paths, turned round and followed by `rest`, is a chain to the source.
spec fn lead_to(links: Links, users: Paths, rest: [Text], source: Text) -> Bool {
  opaque
  every firm: Text {
    if users.get(firm) is some(path) { leads(links, path.reversed() + rest, firm, source) }
  }
}

proof fn paths_join(links: Links, users: Paths, user: Text, rest: [Text], source: Text) {
  require are_shortest(users, links, user, :up)
  require if rest.size == 0 {
    user == source
  } else {
    joins(links, user, rest[0]) and paths.is_path(links, :down, rest, rest[0], source)
  }

  claim lead_to(links, users, rest, source)
}

proof fn a_chain_is_found_upward(
  links: Links,
  users: Paths,
  chain: [Text],
  firm: Text,
  user: Text,
) {
  require are_shortest(users, links, user, :up), leads(links, chain, firm, user), chain.size <= 20
  claim is_within(users, firm, chain.size)

  paths.a_short_path_is_found(users, links, :up, chain.reversed(), user, firm)
}

proof fn the_start_of_a_chain_is_found(links: Links, users: Paths, user: Text) {
  require are_shortest(users, links, user, :up)
  claim every chain: List<Text>, firm: Text, source: Text, i: Int {
    if leads(links, chain, firm, source) and 0 < i < chain.size <= 20 and chain[i - 1] == user {
      is_within(users, firm, i)
    }
  } by {
    a_chain_is_found_upward(links, users, chain[..i], firm, user)
  }
}

proof fn the_rest_of_a_chain_is_found(links: Links, below: Paths, used: Text) {
  require are_shortest(below, links, used, :down)
  claim every chain: List<Text>, firm: Text, source: Text, i: Int {
    if leads(links, chain, firm, source) and 0 < i < chain.size <= 20 and chain[i] == used {
      is_within(below, source, chain.size - i)
    }
  } by {
    paths.a_short_path_is_found(below, links, :down, chain[i..], used, source)
  }
}
