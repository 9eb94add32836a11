// The register's links, with services and firms numbered as chains.stet and tiers.stet need them.
import ./chains
import ./standing { Reliance }
import ./state { State }
import ./tiers { Rating }

// Both are numbered in the order of their ids.
pub type Network {
  pub readonly firm_ids: List<Text>,
  service_ids: List<Text>,
  firm_numbers: Map<Text, Size>,
  service_numbers: Map<Text, Size>,
  subcontractors: List<List<Size>>,
  services: List<tiers.Service>,
}

pub fn Network.new(state: State) -> Network {
  (firm_ids, service_ids) = (state.firms.all().keys(), state.services.all().keys())
  (firm_numbers, service_numbers) = (numbered(firm_ids), numbered(service_ids))

  var subcontractors = List<List<Size>>.filled(firm_ids.size, [])
  for link in state.subcontractors.all() {
    (user, firm) = link.key()
    subcontractors[number_of(firm_numbers, user)].push(number_of(firm_numbers, firm))
  }

  var services = state.services.all()
    .values()
    .map(service => tiers.Service { criticality: service.criticality, suppliers: [] })
  for link in state.suppliers.all() {
    (service, firm) = link.key()
    services[number_of(service_numbers, service)].suppliers.push(number_of(firm_numbers, firm))
  }

  Network { firm_ids, service_ids, firm_numbers, service_numbers, subcontractors, services }
}

fn numbered(ids: [Text]) -> Map<Text, Size> {
  var numbers = Map<Text, Size>()
  for number, id in ids { numbers[id] = number }
  numbers
}

fn number_of(numbers: Map<Text, Size>, id: Str) -> Size {
  numbers.get(id) else panic("only what's recorded is linked or asked about")
}

// Returns a shortest chain from one of the service's suppliers to the firm, or none if the service
// doesn't rely on it.
pub fn Network.chain(self, service: Str, firm: Str) -> List<Text>? {
  reach = chains.reach(@subcontractors, @services[number_of(@service_numbers, service)].suppliers)
  end = number_of(@firm_numbers, firm)
  if reach.lengths[end] == 0 { return none }
  reach.chain_to(end).map(number => @firm_ids[number])
}

// Returns each firm's rating, in the order of `firm_ids`.
pub fn Network.ratings(self) -> List<Rating?> { tiers.rate(@subcontractors, @services) }

pub fn Network.reliance(self, rating: Rating) -> Reliance {
  Reliance {
    tier: rating.tier,
    service: @service_ids[rating.service],
    criticality: @services[rating.service].criticality,
    chain: rating.chain.map(firm => @firm_ids[firm]),
  }
}
