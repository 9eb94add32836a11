// Gives each firm its tier, from the services that rely on it. Services and firms are numbered from
// 0, as in chains.stet.
import ./chains { is_chain_to, relies_on }
import ./policy { Tier }

pub data Service { criticality: Tier, suppliers: List<Size> }

// `service` is the most critical of those that rely on the firm, and `chain` leads from it to the
// firm. In a tie it's the nearest, and then the first.
pub data Rating { tier: Tier, service_count: Size, service: Size, chain: List<Size> }

// A firm stores a chain for today and for each old tier or interval, and one change may rewrite all
// of them for every firm. This limits each one's size, which `max_change_bytes` in main.stet
// assumes.
pub const longest_chain = 20
pub data ChainTooLong {}

// Whether this is the right rating for a firm, given these services.
pub spec fn is_right(
  rating: Rating?,
  subcontractors: [List<Size>],
  services: [Service],
  firm: Int,
) -> Bool {
  count = services.count(service => relies_on(subcontractors, service.suppliers, firm))
  found = rating else return count == 0
  if found.service >= services.size { return false }
  lead = services[found.service]
  found.service_count == count
    and found.tier == policy.tier_for(lead.criticality, found.service_count)
    and is_chain_to(subcontractors, lead.suppliers, found.chain, firm)
    and every service in services {
      if relies_on(subcontractors, service.suppliers, firm) {
        service.criticality.rank <= lead.criticality.rank
      }
    }
}

// Returns each firm's rating, or none for a firm that no service relies on.
pub fn rate(subcontractors: [List<Size>], services: [Service]) -> List<Rating?> {
  claim if succeeds {
    result.size == subcontractors.size
      and every firm in 0..result.size { is_right(result[firm], subcontractors, services, firm) }
  }

  var ratings = List<Rating?>.filled(subcontractors.size, none)
  for number, service in services {
    // Each rating is right for the services that have been counted so far.
    invariant every firm in 0..ratings.size {
      is_right(ratings[firm], subcontractors, services[..number], firm)
    }

    reach = chains.reach(subcontractors, service.suppliers)
    for firm, length in reach.lengths {
      invariant every done in 0..firm {
        is_right(ratings[done], subcontractors, services[..number + 1], done)
      }

      invariant every left in firm..ratings.size {
        is_right(ratings[left], subcontractors, services[..number], left)
      }

      if length > longest_chain { fail ChainTooLong {} }
      if length > 0 {
        add_service(edit ratings[firm], services, number, reach, firm)
      }
    }
  }

  ratings
}

// Counts the service with this number, which relies on the firm.
fn add_service(
  edit rating: Rating?,
  services: [Service],
  number: Size,
  reach: chains.Reach,
  firm: Size,
) {
  criticality = services[number].criticality
  edit found = rating else {
    rating = Rating {
      tier: criticality,
      service_count: 1,
      service: number,
      chain: reach.chain_to(firm),
    }

    return
  }

  lead = services[found.service].criticality
  is_nearer = reach.lengths[firm] < found.chain.size
  if criticality.rank > lead.rank or (criticality == lead and is_nearer) {
    found.service = number
    found.chain = reach.chain_to(firm)
  }

  found.service_count += 1
  found.tier = policy.tier_for(services[found.service].criticality, found.service_count)
}
