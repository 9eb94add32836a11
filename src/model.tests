// A plain model of the whole service, written from SPEC.md, NOTES.md and the tickets. It calls
// nothing of the server's. Tiers are numbers here, from 0 for low to 3 for critical.
import time { Date }

pub const tier_names: List<Text> = ["low", "medium", "high", "critical"]
pub const months = [36, 24, 12, 6]
const notice_days = [90, 60, 30, 14]

// An audit report covers the days from this one to its entry's `date`.
pub type Kind =
  | review(covers: List<Text>)
  | incident(is_major: Bool)
  | report(from: Date)
  | assessment(incident: Text)

pub data Logged {
  id: Text,
  firm: Int,
  kind: Kind,
  date: Date,
  logged_on: Date,
  is_withdrawn: Bool = false,
}

// Whether this is a review that covers an incident which was logged before it.
fn Logged.covers(self, incident: Logged) -> Bool {
  @kind is :review(named)
    and incident.date <= @date
    and (incident.logged_on <= @date or named.has(incident.id))
}

// Why a firm has its tier. The server may give any one of `chains`.
pub data Reason { tier: Int, service: Int, criticality: Int, chains: List<List<Int>> }

// A firm had this tier, and this interval in its contract, until this day.
pub data PastTier { firm: Int, reason: Reason, contract: Int?, until: Date }

// `incident` is a position in the bank's log, which had `log_size` entries when this began. The
// server may give any one of `chains`.
pub data Exposed { firm: Int, incident: Int, chains: List<List<Int>>, on: Date, log_size: Int }

pub data Owed {
  on: Date,
  trigger: Text,
  counted_from: Date,
  reason: Reason,
  until: Date? = none,
  exposure: Exposed? = none,
  contract: Int? = none,
}

pub data Bank {
  today: Date,
  recorded_on: Map<Int, Date> = Map(),
  contracts: Map<Int, Int> = Map(),
  criticalities: Map<Int, Int> = Map(),
  suppliers: Set<(Int, Int)> = Set(),
  subcontractors: Set<(Int, Int)> = Set(),
  log: List<Logged> = [],
  past_tiers: List<PastTier> = [],
  past_contracts: List<PastTier> = [],
  ever_relied_on: Set<Int> = Set(),
  exposures: List<Exposed> = [],
}

pub fn later_by(date: Date, days: Int) -> Date { date.plus_days(days) else panic("it's in range") }

pub fn Bank.firms(self) -> List<Int> { @recorded_on.keys().sorted() }

// Returns each of the shortest chains from the service to the firm.
pub fn Bank.chains(self, service: Int, firm: Int) -> List<List<Int>> {
  var chains = List<List<Int>>()
  for (user, supplier) in @suppliers {
    if user == service { chains.push([supplier]) }
  }

  @extended_to(chains, firm)
}

// Makes these chains longer until some reach the firm, and returns those.
fn Bank.extended_to(self, starts: [List<Int>], firm: Int) -> List<List<Int>> {
  var chains = copy starts
  while not chains.is_empty() and not chains.any(chain => chain.last() == firm) {
    var longer = List<List<Int>>()
    for chain in chains {
      for (user, used) in @subcontractors {
        if chain.last() == user and not chain.has(used) { longer.push(chain + [used]) }
      }
    }

    chains = longer
  }

  chains.filter(chain => chain.last() == firm)
}

pub fn Bank.dependents(self, firm: Int) -> List<Int> {
  @criticalities.keys().sorted().filter(service => not @chains(service, firm).is_empty())
}

pub fn Bank.reason(self, firm: Int) -> Reason? {
  services = @dependents(firm)
  service = try services.min_by(it => (-@criticalities[it], @chains(it, firm)[0].size, it))
  criticality = @criticalities[service]
  tier = if services.size >= 3 and criticality < 3 { criticality + 1 } else { criticality }
  Reason { tier, service, criticality, chains: @chains(service, firm) }
}

// Call this after each step, with the bank as it was before.
pub fn Bank.note_the_past(edit self, before: Bank) {
  for firm in @firms() {
    if not @dependents(firm).is_empty() { _ = @ever_relied_on.add(firm) }
    if before.reason(firm) is some(reason) and (@reason(firm)?.tier else -1) < reason.tier {
      @past_tiers.push(@ending_today(firm, reason))
    }

    @note_exposures(firm)
  }
}

pub fn Bank.ending_today(self, firm: Int, reason: Reason) -> PastTier {
  PastTier { firm, reason, contract: @contracts.get(firm), until: @today }
}

// Every interval that's lengthened or cleared is remembered, for good.
pub fn Bank.set_contract(edit self, firm: Int, contract: Int?) {
  if @reason(firm) is some(reason)
      and @contracts.get(firm) is some(was)
      and (contract is none or contract is some(now) and now > was) {
    @past_contracts.push(@ending_today(firm, reason))
  }

  _ = @contracts.swap_remove(firm)
  if contract is some(interval) { @contracts[firm] = interval }
}

fn Bank.note_exposures(edit self, firm: Int) {
  for incident, entry in copy @log {
    if entry.kind is not :incident(true) or entry.is_withdrawn or entry.firm == firm { continue }
    if @today > later_by(entry.logged_on, 30) { continue }
    if @exposures.any(it => it.firm == firm and it.incident == incident) { continue }
    chains = @extended_to([[firm]], entry.firm).filter(chain => chain.size <= 20)
    if chains.is_empty() { continue }
    @exposures.push(Exposed { firm, incident, chains, on: @today, log_size: @log.size })
  }
}

// Returns the exposures to incidents that aren't withdrawn, in the order that they're listed.
pub fn Bank.live_exposures(self) -> List<Exposed> {
  @exposures
    .filter(it => not @log[it.incident].is_withdrawn)
    .sorted_by(it => (it.incident, it.firm))
}

pub fn Bank.closed_by(self, exposure: Exposed) -> Text? {
  incident = @log[exposure.incident]
  for entry in @log[exposure.log_size..] {
    if entry.firm != exposure.firm or entry.is_withdrawn or entry.date < incident.date { continue }
    if entry.kind is :review(named) and (entry.date >= exposure.on or named.has(incident.id)) {
      return entry.id
    }

    if entry.kind == :assessment(incident.id) { return entry.id }
  }

  none
}

// Whether an assessment of the firm on this date may be of that entry.
pub fn Bank.may_assess(self, firm: Int, date: Date, id: Str) -> Bool {
  @live_exposures().any(it => {
    it.firm == firm and @log[it.incident].id == id and @log[it.incident].date <= date
  })
}

fn Bank.log_of(self, firm: Int) -> List<Logged> {
  @log.filter(entry => entry.firm == firm and not entry.is_withdrawn)
}

// Whether a review of the firm on this date may name that entry.
pub fn Bank.may_name(self, firm: Int, date: Date, id: Str) -> Bool {
  @log_of(firm).any(entry => entry.id == id and entry.kind is :incident(_) and entry.date <= date)
    or @may_assess(firm, date, id)
}

pub fn Bank.last_review(self, firm: Int) -> Date? {
  @log_of(firm).filter(entry => entry.kind is :review(_)).map(entry => entry.date).max()
}

fn Bank.periodic(self, firm: Int, reason: Reason, contract: Int?) -> Owed? {
  counted_from = try @last_review(firm)
  used = if (contract else 0) > months[reason.tier] { none } else { contract }
  on = counted_from.plus_months(used else months[reason.tier]) else panic("it's in range")
  Owed { on, trigger: "periodic_review", counted_from, reason, contract: used }
}

fn Bank.owed_for(self, firm: Int, reason: Reason, contract: Int?) -> Owed {
  (recorded, notice) = (@recorded_on[firm], notice_days[reason.tier])
  var owed = @periodic(firm, reason, contract) else Owed {
    on: later_by(recorded, notice),
    trigger: "first_review",
    counted_from: recorded,
    reason,
  }

  log = @log_of(firm)
  for at, entry in log {
    on = later_by(entry.date, notice)
    is_covered = log[at..].any(later => later.covers(entry))
    if entry.kind is :incident(_) and not is_covered and on < owed.on {
      owed = Owed { on, trigger: "incident", counted_from: entry.date, reason }
    }
  }

  for exposure in @live_exposures() {
    counted_from = @log[exposure.incident].date
    on = later_by(counted_from, notice)
    if exposure.firm == firm and @closed_by(exposure) is none and on < owed.on {
      owed = Owed { on, trigger: "subcontractor_incident", counted_from, reason, exposure }
    }
  }

  owed
}

// In a tie, today's tier explains a deadline, then the one that was lost last, and then the
// interval that ended last.
pub fn Bank.owed(self, firm: Int) -> Owed? {
  var reviews = List<Owed>()
  if @reason(firm) is some(reason) { reviews.push(@owed_for(firm, reason, @contracts.get(firm))) }
  for past in @past_tiers.filter(it => it.firm == firm).reversed() {
    owed = Owed { ..@owed_for(firm, past.reason, past.contract), until: past.until }
    if owed.on < past.until { reviews.push(owed) }
  }

  for past in @past_contracts.filter(it => it.firm == firm).reversed() {
    if @periodic(firm, past.reason, past.contract) is some(owed) and owed.on < past.until {
      reviews.push(owed)
    }
  }

  reviews.min_by(owed => owed.on)
}

// Returns the first and last day of each gap, looking at one day at a time.
pub fn Bank.gaps(self, firm: Int, from: Date, to: Date) -> List<(Date, Date)> {
  log = @log_of(firm)
  var gaps = List<(Date, Date)>(), is_in_gap = false
  for day in from.through(to) {
    is_covered = log.any(entry => entry.kind is :report(first) and first <= day <= entry.date)
    if not is_covered {
      if is_in_gap { gaps[gaps.size - 1].1 = day } else { gaps.push((day, day)) }
    }

    is_in_gap = not is_covered
  }

  gaps
}

// Returns the code that a request to remove this firm is refused with, if it is.
pub fn Bank.why_kept(self, firm: Int) -> Text? {
  is_linked = @suppliers.any(link => link.1 == firm)
    or @subcontractors.any(link => link.0 == firm or link.1 == firm)
  if is_linked { return "linked" }
  if @log.any(entry => entry.firm == firm) { return "has_log" }
  if @owed(firm) is some(owed) and owed.on < @today { return "review_overdue" }
  if @ever_relied_on.has(firm) { return "was_relied_on" }
  if @exposures.any(it => it.firm == firm) { return "was_exposed" }
  none
}
