// Why what's true of a network's numbers is true of the stored ids.
part of network

spec fn Network.numbers_in(self, chain: [Text]) -> [Size] {
  chain.map(id => @firm_numbers.get(id) else 0)
}

proof fn mirrored_chain_is_stored(network: Network, service: Size, chain: [Size], firm: Size) {
  require service < network.services.size
  require is_chain_to(network.subcontractors, network.services[service].suppliers, chain, firm)
  claim network.stored.has_chain(
    network.service_ids[service],
    chain.map(number => network.firm_ids[number]),
    network.firm_ids[firm],
  )
}

proof fn stored_chain_is_mirrored(network: Network, service: Size, chain: [Text], firm: Text) {
  require service < network.services.size
  require network.stored.has_chain(network.service_ids[service], chain, firm)
  claim network.firm_numbers.get(firm) is some(end)
    and is_chain_to(
      network.subcontractors,
      network.services[service].suppliers,
      network.numbers_in(chain),
      end,
    )

  spec numbers = network.numbers_in(chain)
  prove every i in 0..chain.size { network.firm_numbers.get(chain[i]) is not none } by {
    stored_chain_has_numbers(network, service, chain[..i + 1], chain[i])
  }

  prove every i in 0..chain.size {
    numbers[i] < network.firm_ids.size and network.firm_ids[numbers[i]] == chain[i]
  }
}

proof fn stored_chain_has_numbers(network: Network, service: Size, chain: [Text], firm: Text) {
  require service < network.services.size
  require network.stored.has_chain(network.service_ids[service], chain, firm)
  claim network.firm_numbers.get(firm) is not none
  decreases chain.size

  if chain.size > 1 {
    stored_chain_has_numbers(network, service, chain[..chain.size - 1], chain[chain.size - 2])
  }
}

proof fn reliance_is_mirrored(network: Network, service: Size, firm: Size) {
  require service < network.services.size, firm < network.firm_ids.size
  claim relies_on(network.subcontractors, network.services[service].suppliers, firm)
    == network.stored.relies(network.service_ids[service], network.firm_ids[firm])

  spec suppliers = network.services[service].suppliers
  spec service_id = network.service_ids[service]
  spec firm_id = network.firm_ids[firm]
  prove every chain: chains.Chain {
    if is_chain_to(network.subcontractors, suppliers, chain.firms, firm) {
      network.stored.relies(service_id, firm_id)
    }
  } by {
    mirrored_chain_is_stored(network, service, chain.firms, firm)
  }

  prove every chain: register.Chain {
    if network.stored.has_chain(service_id, chain.firms, firm_id) {
      relies_on(network.subcontractors, suppliers, firm)
    }
  } by {
    stored_chain_is_mirrored(network, service, chain.firms, firm_id)
  }
}

proof fn count_is_mirrored(network: Network, firm: Size, size: Size) {
  require firm < network.firm_ids.size, size <= network.services.size
  claim network.services[..size].count(
    service => relies_on(network.subcontractors, service.suppliers, firm)
  )
    == network.stored.services[..size].count(
      service => network.stored.relies(service.0, network.firm_ids[firm])
    )
  decreases size

  if size > 0 {
    count_is_mirrored(network, firm, size - 1)
    reliance_is_mirrored(network, size - 1, firm)
  }
}

pub proof fn nothing_relies_on_a_stranger(network: Network, firm: Text) {
  require not network.firm_ids.has(firm)
  claim network.stored.rates(firm, none, 0)

  prove every number in 0..network.services.size {
    not network.stored.relies(network.service_ids[number], firm)
  }
}
