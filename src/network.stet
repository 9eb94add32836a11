// The register's links, with services and firms numbered as chains.stet and tiers.stet need them.
part proofs/network

import ./chains { is_chain_to, relies_on }
import ./register { joins, Register }
import ./standing { Reliance }
import ./state { Links, State }
import ./tiers { Rating }

// Both are numbered in the order of their ids.
pub type Network {
  pub readonly firm_ids: List<Text>,
  service_ids: List<Text>,
  firm_numbers: Map<Text, Size>,
  service_numbers: Map<Text, Size>,
  subcontractors: List<List<Size>>,
  services: List<tiers.Service>,
  pub readonly stored: ProofOnly<Register>,
}
  claim @mirrors(@stored)

// Whether each id has its position as its number, and nothing else has a number.
spec fn are_numbered(ids: [Text], numbers: Map<Text, Size>) -> Bool {
  ids.size == numbers.size
    and every number, id in ids { numbers.get(id) == number }
    and every id, number in numbers { number < ids.size and ids[number] == id }
}

// Whether `used` has the numbers of just the firms that this service or firm is linked to.
spec fn lists_links(used: [Size], firm_ids: [Text], links: Links, user: Text) -> Bool {
  every number in used {
    number < firm_ids.size and joins(links, user, firm_ids[number])
  }
    and every firm: Text {
      if joins(links, user, firm) {
        any number in used { firm_ids.get(number) == firm }
      }
    }
}

// Whether this has all of the register's services and links, and no others.
spec fn Network.mirrors(self, stored: Register) -> Bool {
  are_numbered(@firm_ids, @firm_numbers)
    and are_numbered(@service_ids, @service_numbers)
    and @subcontractors.size == @firm_ids.size
    and @services.size == stored.services.size
    and @service_ids.size == stored.services.size
    and every number, used in @subcontractors {
      lists_links(used, @firm_ids, stored.subcontractors, @firm_ids[number])
    }
    and every number, service in @services {
      @service_ids[number] == stored.services[number].0
        and service.criticality == stored.services[number].1.criticality
        and lists_links(service.suppliers, @firm_ids, stored.suppliers, @service_ids[number])
    }
}

pub fn Network.new(state: State) -> Network {
  claim identical(result.stored, register.of(state))
  claim every id: Text { result.firm_ids.has(id) == (state.firms.row(id) is not none) }

  (firm_ids, service_ids) = (state.firms.all().keys(), state.services.all().keys())
  (firm_numbers, service_numbers) = (numbered(firm_ids), numbered(service_ids))

  subcontractors = firms_used(state.subcontractors, firm_numbers, firm_numbers)
  suppliers = firms_used(state.suppliers, service_numbers, firm_numbers)
  rows = state.services.all().values()
  services = List.filled_by(rows.size, number => tiers.Service {
    criticality: rows[number].criticality,
    suppliers: suppliers[number],
  })

  Network {
    firm_ids,
    service_ids,
    firm_numbers,
    service_numbers,
    subcontractors,
    services,
    stored: proof_only(register.of(state)),
  }
}

// Returns the firms that each of `users` is linked to.
fn firms_used(links: Links, users: Map<Text, Size>, firms: Map<Text, Size>) -> List<List<Size>> {
  claim result.size == users.size
  claim every user_ids: List<Text>, firm_ids: List<Text> {
    if are_numbered(user_ids, users) and are_numbered(firm_ids, firms) {
      every number, used in result { lists_links(used, firm_ids, links, user_ids[number]) }
    }
  }

  var used = List<List<Size>>.filled(users.size, [])
  for link in links.all() {
    invariant used.size == users.size
    invariant every number, numbers in used {
      every firm in numbers {
        any key: (Text, Text) {
          links.row(key) is not none and users.get(key.0) == number and firms.get(key.1) == firm
        }
      }
    }

    invariant every key: (Text, Text) {
      if links.row(key) is not none and not _rest.rows_left().has(key) {
        users.get(key.0) is some(user)
          and user < used.size
          and firms.get(key.1) is some(firm)
          and used[user].has(firm)
      }
    }

    (user, firm) = link.key()
    used[number_of(users, user)].push(number_of(firms, firm))
  }

  used
}

fn numbered(ids: [Text]) -> Map<Text, Size> {
  proved require every i in 0..ids.size {
    every j in 0..i { ids[i] != ids[j] }
  }

  claim are_numbered(ids, result)

  var numbers = Map<Text, Size>()
  for number, id in ids { numbers[id] = number }
  numbers
}

fn number_of(numbers: Map<Text, Size>, id: Str) -> Size {
  numbers.get(id) else panic("only what's recorded is linked or asked about")
}

// Returns a shortest chain from one of the service's suppliers to the firm, or none if the service
// doesn't rely on it.
pub fn Network.chain(self, service: Str, firm: Str) -> List<Text>? {
  claim (result is not none) == @stored.relies(service, firm)
  claim if result is some(chain) { @stored.has_chain(service, chain, firm) }
  claim every other: List<Text> {
    if result is some(chain) and @stored.has_chain(service, other, firm) {
      chain.size <= other.size
    }
  }

  start = number_of(@service_numbers, service)
  reach = chains.reach(@subcontractors, @services[start].suppliers)
  end = number_of(@firm_numbers, firm)
  proof reliance_is_mirrored(self, start, end)
  prove every other: List<Text> {
    if @stored.has_chain(service, other, firm) { reach.lengths[end] <= other.size }
  } by {
    stored_chain_is_mirrored(self, start, other, firm)
    chains.chain_is_reached(
      @subcontractors,
      @services[start].suppliers,
      reach,
      @numbers_in(other),
      end,
    )
  }

  if reach.lengths[end] == 0 { return none }
  chain = reach.chain_to(end)
  proof mirrored_chain_is_stored(self, start, chain, end)
  chain.map(number => @firm_ids[number])
}

// Whether this is the right rating for the firm with this number.
pub spec fn Network.rates(self, firm: Size, rating: Rating?) -> Bool {
  firm < @firm_ids.size and tiers.is_right(rating, @subcontractors, @services, firm)
}

// Returns each firm's rating, in the order of `firm_ids`.
pub fn Network.ratings(self) -> List<Rating?> {
  claim if succeeds {
    result.size == @firm_ids.size and every firm, rating in result { @rates(firm, rating) }
  }

  tiers.rate(@subcontractors, @services)
}

// Puts a firm's rating in terms of ids.
pub fn Network.reliance(self, firm: Size, rating: Rating?) -> Reliance? {
  proved require @rates(firm, rating)
  claim @stored.rates(@firm_ids[firm], result, rating?.service_count else 0)

  proof count_is_mirrored(self, firm, @services.size)
  found = try rating
  proof mirrored_chain_is_stored(self, found.service, found.chain, firm)
  prove every number in 0..@services.size {
    if @stored.relies(@service_ids[number], @firm_ids[firm]) {
      @services[number].criticality.rank <= @services[found.service].criticality.rank
    }
  } by {
    reliance_is_mirrored(self, number, firm)
  }

  Reliance {
    tier: found.tier,
    service: @service_ids[found.service],
    criticality: @services[found.service].criticality,
    chain: found.chain.map(number => @firm_ids[number]),
  }
}
