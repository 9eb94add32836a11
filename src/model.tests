// A plain model of the whole service, written from SPEC.md and NOTES.md. It calls nothing of the
// server's. Tiers are numbers here, from 0 for low to 3 for critical.
import time { Date }

pub const tier_names: List<Text> = ["low", "medium", "high", "critical"]
const months = [36, 24, 12, 6]
const notice_days = [90, 60, 30, 14]

pub data Logged { id: Text, firm: Int, is_review: Bool, date: Date, is_withdrawn: Bool = false }

// A firm was in this tier until this day.
pub data PastTier { firm: Int, tier: Int, until: Date }

pub data Bank {
  opened: Date,
  today: Date,
  criticalities: Map<Int, Int> = Map(),
  suppliers: Set<(Int, Int)> = Set(),
  subcontractors: Set<(Int, Int)> = Set(),
  log: List<Logged> = [],
  past_tiers: List<PastTier> = [],
}

pub fn later_by(date: Date, days: Int) -> Date { date.plus_days(days) else panic("it's in range") }

pub fn Bank.relies(self, service: Int, firm: Int) -> Bool {
  var reached = Set.of(@suppliers.keys().filter(link => link.0 == service).map(link => link.1))
  for _ in 0..@subcontractors.size {
    for (user, used) in @subcontractors {
      if reached.has(user) { reached.add(used) }
    }
  }

  reached.has(firm)
}

pub fn Bank.dependents(self, firm: Int) -> List<Int> {
  @criticalities.keys().filter(service => @relies(service, firm))
}

pub fn Bank.tier(self, firm: Int) -> Int? {
  services = @dependents(firm)
  highest = try services.map(service => @criticalities[service]).max()
  if services.size >= 3 and highest < 3 { highest + 1 } else { highest }
}

fn Bank.due_in_tier(self, firm: Int, tier: Int) -> Date {
  log = @log.filter(entry => entry.firm == firm and not entry.is_withdrawn)
  var due = match log.filter(entry => entry.is_review).map(entry => entry.date).max() {
    some(reviewed) => reviewed.plus_months(months[tier]) else panic("it's in range")
    none => later_by(@opened, notice_days[tier])
  }

  for at, entry in log {
    if not log[at..].any(review => review.is_review and review.date >= entry.date) {
      due = min(due, later_by(entry.date, notice_days[tier]))
    }
  }

  due
}

pub fn Bank.due(self, firm: Int) -> Date? {
  var dates = List<Date>()
  if @tier(firm) is some(tier) { dates.push(@due_in_tier(firm, tier)) }
  for past in @past_tiers {
    due = @due_in_tier(firm, past.tier)
    if past.firm == firm and due < past.until { dates.push(due) }
  }

  dates.min()
}
