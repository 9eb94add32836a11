fn service(criticality: Tier, take suppliers: List<Size>) -> Service {
  Service { criticality, suppliers }
}

test "a subcontractor that three services share behind different suppliers is raised" {
  subcontractors: List<List<Size>> = [[3], [3], [3], [], []]
  ratings = rate(subcontractors, [service(:low, [0]), service(:high, [1]), service(:low, [2])])
  expect ratings.map(rating => rating?.tier)
    == [some(Tier.low), some(:high), some(:low), some(:critical), none]
  expect ratings[3] == Rating { tier: :critical, service_count: 3, service: 1, chain: [1, 3] }
}

test "three paths from one service count as one" {
  subcontractors: List<List<Size>> = [[3], [3], [3], [0]]
  ratings = rate(subcontractors, [service(:medium, [0, 1, 2])])
  expect ratings[3] == Rating { tier: :medium, service_count: 1, service: 0, chain: [0, 3] }
}

test "of equally critical services the nearest explains a tier, and then the first" {
  subcontractors: List<List<Size>> = [[1], []]
  services = [service(:low, [1]), service(:high, [0]), service(:high, [1]), service(:high, [1])]
  expect rate(subcontractors, services)[1]?.service == 2
}

fn line_of(count: Size) -> List<List<Size>> {
  List<List<Size>>.filled_by(count, firm => if firm + 1 < count { [firm + 1] } else { [] })
}

test "a chain may have 20 firms" {
  expect rate(line_of(20), [service(:low, [0])])[19]?.chain.size == 20
  expect rate(line_of(21), [service(:low, [0])]) fails ChainTooLong {}
  expect rate(line_of(21), [service(:low, [0, 10])]).size == 21
}
