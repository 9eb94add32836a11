// Finds the firms that one service relies on. Firms are numbered from 0, and `subcontractors[f]`
// lists the firms that firm f uses. There may be loops.

// A chain starts at one of a service's suppliers, and each firm in it uses the next.
pub spec fn is_chain_to(
  subcontractors: [List<Size>],
  suppliers: [Size],
  chain: [Size],
  firm: Int,
) -> Bool {
  chain.size > 0
    and suppliers.has(chain[0])
    and chain[chain.size - 1] == firm
    and every i in 0..chain.size { chain[i] < subcontractors.size }
    and every i in 1..chain.size { subcontractors[chain[i - 1]].has(chain[i]) }
}

pub spec data Chain { firms: List<Size> }

// Whether a service with these suppliers relies on the firm, by any path at all.
pub spec fn relies_on(subcontractors: [List<Size>], suppliers: [Size], firm: Int) -> Bool {
  any chain: Chain { is_chain_to(subcontractors, suppliers, chain.firms, firm) }
}

// The firms that one service relies on. For each firm, `lengths` has the length of the shortest
// chain to it, or 0 if there's none, and `previous` has the firm before it in that chain.
pub type Reach { pub readonly lengths: List<Size>, previous: List<Size> }
  claim @lengths.size == @previous.size

// Each firm that was reached is a supplier, or is used by one that's a step nearer.
pub spec fn Reach.is_sound(self, subcontractors: [List<Size>], suppliers: [Size]) -> Bool {
  @lengths.size == subcontractors.size and every firm in 0..@lengths.size {
    if @lengths[firm] == 1 {
      suppliers.has(firm)
    } else if @lengths[firm] > 1 {
      @previous[firm] < @lengths.size
        and @lengths[@previous[firm]] == @lengths[firm] - 1
        and subcontractors[@previous[firm]].has(firm)
    }
  }
}

// Every firm that this one uses was reached, at most one step further on.
spec fn is_followed(subcontractors: [List<Size>], lengths: [Size], firm: Size) -> Bool {
  firm < subcontractors.size and firm < lengths.size and every used in subcontractors[firm] {
    used < lengths.size and 0 < lengths[used] <= lengths[firm] + 1
  }
}

pub spec fn Reach.is_complete(self, subcontractors: [List<Size>], suppliers: [Size]) -> Bool {
  every firm in suppliers { firm < @lengths.size and @lengths[firm] == 1 }
    and every firm in 0..@lengths.size {
      if @lengths[firm] > 0 { is_followed(subcontractors, @lengths, firm) }
    }
}

// Searches breadth first, so each firm is visited once, however many paths lead to it.
pub fn reach(subcontractors: [List<Size>], suppliers: [Size]) -> Reach {
  claim result.is_sound(subcontractors, suppliers) and result.is_complete(subcontractors, suppliers)
  claim every firm in 0..subcontractors.size {
    (result.lengths[firm] > 0) == relies_on(subcontractors, suppliers, firm)
  } by {
    reached_is_relied_on(subcontractors, suppliers, result, firm)
  }

  var found = Reach {
    lengths: List.filled(subcontractors.size, 0),
    previous: List.filled(subcontractors.size, 0),
  }

  for firm in suppliers { found.lengths[firm] = 1 }

  var frontier = copy suppliers, length = 1
  while not frontier.is_empty() {
    invariant length >= 1
      and every firm in frontier { firm < found.lengths.size and found.lengths[firm] == length }
    invariant every firm in 0..found.lengths.size {
      found.lengths[firm] <= length
        and (found.lengths[firm] == 0
          or frontier.has(firm)
          or is_followed(subcontractors, found.lengths, firm))
    }

    frontier = found.advance(subcontractors, frontier, length)
    length += 1
  }

  found
}

// Compared with `before`, the only change is that the firms in `added` were reached from
// `frontier`.
spec fn Reach.extends(
  self,
  before: Reach,
  subcontractors: [List<Size>],
  frontier: [Size],
  length: Int,
  added: [Size],
) -> Bool {
  @lengths.size == before.lengths.size
    and every firm in added { firm < @lengths.size and @lengths[firm] == length + 1 }
    and every firm in 0..@lengths.size {
      (@lengths[firm] == before.lengths[firm] and @previous[firm] == before.previous[firm])
        or (before.lengths[firm] == 0
          and added.has(firm)
          and frontier.has(@previous[firm])
          and @previous[firm] < subcontractors.size
          and subcontractors[@previous[firm]].has(firm))
    }
}

spec fn Reach.has_all(self, firms: [Size]) -> Bool {
  every firm in firms { firm < @lengths.size and @lengths[firm] > 0 }
}

// Takes one step from each firm in `frontier`, whose chains have this length. Returns the firms
// that hadn't been reached before.
fn Reach.advance(
  edit self,
  subcontractors: [List<Size>],
  frontier: [Size],
  length: Size,
) -> List<Size> {
  claim @extends(old self, subcontractors, frontier, length, result)
  claim every user in frontier {
    user < subcontractors.size and @has_all(subcontractors[user])
  }

  var added = List<Size>()
  for user in frontier {
    for firm in subcontractors[user] {
      if @lengths[firm] > 0 { continue }
      @lengths[firm] = length + 1
      @previous[firm] = user
      added.push(firm)
    }
  }

  added
}

// Returns a shortest chain to a firm that was reached.
pub fn Reach.chain_to(self, firm: Size) -> List<Size> {
  require firm < @lengths.size and @lengths[firm] > 0
  claim result.size == @lengths[firm]
  claim every subcontractors: List<List<Size>>, suppliers: List<Size> {
    if @is_sound(subcontractors, suppliers) { is_chain_to(subcontractors, suppliers, result, firm) }
  }

  var chain = List.filled(@lengths[firm], firm)
  for at in reverse 1..chain.size {
    invariant every i in at..chain.size {
      chain[i] < @previous.size and chain[i - 1] == @previous[chain[i]]
    }

    invariant every subcontractors: List<List<Size>>, suppliers: List<Size> {
      if @is_sound(subcontractors, suppliers) {
        every i in at - 1..chain.size { chain[i] < @lengths.size and @lengths[chain[i]] == i + 1 }
      }
    }

    chain[at - 1] = @previous[chain[at]]
  }

  chain
}

// Whatever a chain leads to was reached, and by a chain that's no longer.
pub proof fn chain_is_reached(
  subcontractors: [List<Size>],
  suppliers: [Size],
  found: Reach,
  chain: [Size],
  firm: Int,
) {
  require found.is_complete(subcontractors, suppliers),
    is_chain_to(subcontractors, suppliers, chain, firm)
  claim firm < found.lengths.size and 0 < found.lengths[firm] <= chain.size
  decreases chain.size

  if chain.size > 1 {
    chain_is_reached(
      subcontractors,
      suppliers,
      found,
      chain[..chain.size - 1],
      chain[chain.size - 2],
    )
  }
}

// Whatever was reached has a chain, which this returns.
spec fn Reach.witness(self, subcontractors: [List<Size>], suppliers: [Size], firm: Size) -> [Size] {
  require @is_sound(subcontractors, suppliers), firm < @lengths.size, @lengths[firm] > 0
  claim result.size == @lengths[firm] and is_chain_to(subcontractors, suppliers, result, firm)
  decreases @lengths[firm]

  if @lengths[firm] == 1 { return [firm] }
  @witness(subcontractors, suppliers, @previous[firm]) + [firm]
}

proof fn reached_is_relied_on(
  subcontractors: [List<Size>],
  suppliers: [Size],
  found: Reach,
  firm: Size,
) {
  require found.is_sound(subcontractors, suppliers), found.is_complete(subcontractors, suppliers)
  require firm < subcontractors.size
  claim (found.lengths[firm] > 0) == relies_on(subcontractors, suppliers, firm)

  if found.lengths[firm] > 0 {
    spec chain = Chain { firms: found.witness(subcontractors, suppliers, firm) }
    prove is_chain_to(subcontractors, suppliers, chain.firms, firm)
  } else {
    prove every chain: Chain {
      not is_chain_to(subcontractors, suppliers, chain.firms, firm)
    } by {
      if is_chain_to(subcontractors, suppliers, chain.firms, firm) {
        chain_is_reached(subcontractors, suppliers, found, chain.firms, firm)
      }
    }
  }
}
