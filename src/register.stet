// What the stored links mean, for claims to use. This says who relies on whom in terms of ids and
// rows alone, and shares no code with the tracing that it judges.
import ./standing { Reliance }
import ./state { Links, Service, State }

pub spec data Register { services: List<(Text, Service)>, suppliers: Links, subcontractors: Links }

pub spec fn of(state: State) -> Register {
  Register {
    services: state.services.entries(),
    suppliers: state.suppliers,
    subcontractors: state.subcontractors,
  }
}

pub spec fn joins(links: Links, user: Text, firm: Text) -> Bool {
  // A proof's text may be longer than any that a program can hold.
  max(user.size, firm.size) <= Size.max_items() and links.row((user, firm)) is not none
}

// A chain starts at one of the service's suppliers, and each firm in it uses the next.
pub spec fn Register.has_chain(self, service: Text, chain: [Text], firm: Text) -> Bool {
  chain.size > 0
    and joins(@suppliers, service, chain[0])
    and chain[chain.size - 1] == firm
    and every i in 1..chain.size { joins(@subcontractors, chain[i - 1], chain[i]) }
}

// Whether each firm in the chain uses the next, from `user` down to `firm`.
pub spec fn leads(links: Links, chain: [Text], user: Text, firm: Text) -> Bool {
  chain.size > 0
    and chain[0] == user
    and chain[chain.size - 1] == firm
    and every i in 1..chain.size { joins(links, chain[i - 1], chain[i]) }
}

pub spec data Chain { firms: List<Text> }

// Whether the service relies on the firm, by any path at all.
pub spec fn Register.relies(self, service: Text, firm: Text) -> Bool {
  opaque
  any chain: Chain { @has_chain(service, chain.firms, firm) }
}

// How many services rely on the firm.
pub spec fn Register.count(self, firm: Text) -> Int {
  @services.count(service => @relies(service.0, firm))
}

// Whether this is the right reliance and count of services for the firm.
pub spec fn Register.rates(self, firm: Text, reliance: Reliance?, count: Int) -> Bool {
  if count != @count(firm) { return false }
  lead = reliance else return count == 0
  lead.tier.rank
      == (if count >= 3 { min(lead.criticality.rank + 1, 4) } else { lead.criticality.rank })
    and @has_chain(lead.service, lead.chain, firm)
    and any (id, service) in @services {
      id == lead.service and service.criticality == lead.criticality
    }
    and every (id, service) in @services {
      if @relies(id, firm) { service.criticality.rank <= lead.criticality.rank }
    }
}
