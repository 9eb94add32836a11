// The bank's policy: how often each tier is reviewed, and when sharing raises a firm's tier.
import json { Json }

// A service's criticality is a tier too. `months` is the longest time between reviews, and
// `notice_days` is the time allowed for a first review, or for one after an incident.
pub table Tier | rank: Int | months: Int | notice_days: Int {
  low          | 1         | 36          | 90
  medium       | 2         | 24          | 60
  high         | 3         | 12          | 30
  critical     | 4         | 6           | 14
}

pub Tier is Json

// A higher tier is always stricter.
claim every lower: Tier, higher: Tier {
  if lower.rank < higher.rank {
    higher.months < lower.months and higher.notice_days < lower.notice_days
  }
}

// The time between reviews that a firm's contract gives.
pub type ContractMonths = Int where 1 <= it <= 36

const many_services = 3

// Returns a firm's tier, given the highest criticality of the services that rely on it, and their
// number.
pub fn tier_for(criticality: Tier, service_count: Int) -> Tier {
  claim result.rank
    == if service_count >= 3 { min(criticality.rank + 1, 4) } else { criticality.rank }

  // Sharing never relaxes a review.
  claim result.months <= criticality.months and result.notice_days <= criticality.notice_days

  if service_count < many_services { return criticality }
  match criticality {
    :low => :medium
    :medium => :high
    :high | :critical => :critical
  }
}

expect tier_for(:medium, 2) == :medium
expect tier_for(:medium, 3) == :high
expect tier_for(:critical, 3) == :critical

// Returns a contract's interval if it takes the place of the tier's months, which it never
// lengthens.
pub fn allowed_interval(tier: Tier, contract_months: ContractMonths?) -> ContractMonths? {
  months = try contract_months
  if months <= tier.months { months } else { none }
}

expect allowed_interval(:critical, 6) == 6
expect allowed_interval(:critical, 7) is none
