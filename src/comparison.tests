// Compares what the server sends with what the model in model.tests says. Firm 1 is "f1" to the
// server, and service 1 is "s1".
import json { Json }
import time { Date }
import server/scenarios { TestClient }
import ./model { Bank, Exposed, Reason, later_by, months, tier_names }

// These don't share the server's types, so they also notice a field that's renamed or left out.
data Because is Json {
  tier: Text,
  review_every_months: Int,
  service: Text,
  criticality: Text,
  chain: List<Text>,
  raised_by_sharing: Bool,
}

data Cause is Json { incident: Text, chain: List<Text> }

data Deadline is Json {
  firm: Text,
  due_on: Date,
  overdue: Bool,
  trigger: Text,
  counted_from: Date,
  because: Because,
  tier_lowered_on: Date?,
  exposure: Cause?,
  contract_months: Int?,
}

data Exposure is Json {
  firm: Text,
  incident: Text,
  incident_date: Date,
  chain: List<Text>,
  exposed_on: Date,
  closed_by: Text?,
}

data Firm is Json {
  id: Text,
  contract_months: Int?,
  subcontractors: List<Text>,
  last_review: Date?,
  service_count: Int,
  reliance: Because?,
  deadline: Deadline?,
}

data Dependent is Json { service: Text, criticality: Text, chain: List<Text> }
data Period is Json { from: Date, to: Date, days: Int }
data Gaps is Json { firm: Text, tier: Text?, window: Period, gaps: List<Period> }

// Reads a whole list, two items at a time. `path` ends with ? or &.
fn read_pages<Item: Json + Owned>(reader: TestClient, path: Str) -> List<Item> {
  var items = List<Item>(), cursor = ""
  loop {
    reply = reader.get("{path}limit=2&cursor={cursor}")
    page = json.decode<List<Item>>(reply.json_at("items"))
    is_last = reply.json_at("next") == "null"
    expect page.size == 2 or (is_last and page.size < 2)
    items.append(page)
    if is_last { return items }
    expect reply.text_at("next") != cursor
    cursor = reply.text_at("next")
  }
}

fn firm_ids(firms: [Int]) -> List<Text> { firms.map(firm => "f{firm}") }

fn expect_reason(sent: Because, reason: Reason) {
  expect reason.chains.any(chain => firm_ids(chain) == sent.chain)
  expect sent == Because {
    tier: tier_names[reason.tier],
    review_every_months: months[reason.tier],
    service: "s{reason.service}",
    criticality: tier_names[reason.criticality],
    chain: sent.chain,
    raised_by_sharing: reason.tier > reason.criticality,
  }
}

// Returns the chain that was sent, which has to be one that the exposure may have.
fn chain_of(exposure: Exposed, sent: [Text]) -> List<Text> {
  expect exposure.chains.any(chain => firm_ids(chain) == sent)
  sent
}

fn expect_deadline(sent: Deadline?, bank: Bank, firm: Int) {
  expect (sent is none) == (bank.owed(firm) is none)
  (some(deadline), some(owed)) = (sent, bank.owed(firm)) else return
  expect_reason(deadline.because, owed.reason)
  expect deadline == Deadline {
    firm: "f{firm}",
    due_on: owed.on,
    overdue: owed.on < bank.today,
    trigger: owed.trigger,
    counted_from: owed.counted_from,
    because: deadline.because,
    tier_lowered_on: owed.until,
    exposure: owed.exposure.map(exposure => Cause {
      incident: bank.log[exposure.incident].id,
      chain: chain_of(exposure, deadline.exposure?.chain else []),
    }),
    contract_months: owed.contract,
  }
}

fn expect_firm(sent: Firm, bank: Bank, firm: Int) {
  expect sent.id == "f{firm}" and sent.last_review == bank.last_review(firm)
  expect sent.contract_months == bank.contracts.get(firm)
  expect sent.subcontractors
    == firm_ids(bank.firms().filter(used => bank.subcontractors.has((firm, used))))
  expect sent.service_count == bank.dependents(firm).size
  expect (sent.reliance is none) == (bank.reason(firm) is none)
  if sent.reliance is some(reliance) and bank.reason(firm) is some(reason) {
    expect_reason(reliance, reason)
  }

  expect_deadline(sent.deadline, bank, firm)
}

pub fn expect_firms(reader: TestClient, bank: Bank) {
  sent = read_pages<Firm>(reader, "/firms?")
  expect sent.size == bank.firms().size
  for at, firm in bank.firms() { expect_firm(sent[at], bank, firm) }
}

fn expect_deadlines(reader: TestClient, bank: Bank, query: Str, is_wanted: fn(Date) -> Bool) {
  wanted = bank.firms()
    .filter_map(firm => (try bank.owed(firm)?.on, firm))
    .filter(pair => is_wanted(pair.0))
    .sorted()
  sent = read_pages<Deadline>(reader, "/deadlines?{query}")
  expect sent.size == wanted.size
  for at, (_, firm) in wanted { expect_deadline(sent[at], bank, firm) }
}

pub fn expect_overdue(reader: TestClient, bank: Bank) {
  expect_deadlines(reader, bank, "overdue=true&", on => on < bank.today)
  expect_deadlines(reader, bank, "overdue=false&", on => on >= bank.today)
}

fn expect_listed(reader: TestClient, bank: Bank, query: Str, is_wanted: fn(Exposed) -> Bool) {
  wanted = bank.live_exposures().filter(exposure => is_wanted(exposure))
  sent = read_pages<Exposure>(reader, "/exposures?{query}")
  expect sent.size == wanted.size
  for at, exposure in wanted {
    expect sent[at] == Exposure {
      firm: "f{exposure.firm}",
      incident: bank.log[exposure.incident].id,
      incident_date: bank.log[exposure.incident].date,
      chain: chain_of(exposure, sent[at].chain),
      exposed_on: exposure.on,
      closed_by: bank.closed_by(exposure),
    }
  }
}

pub fn expect_exposures(reader: TestClient, bank: Bank) {
  expect_listed(reader, bank, "", _ => true)
}

// Tries each filter alone, and all three together.
fn expect_exposure_filters(reader: TestClient, bank: Bank) {
  for firm in bank.firms() {
    expect_listed(reader, bank, "firm=f{firm}&", it => it.firm == firm)
  }

  for at, entry in bank.log {
    if entry.kind is :incident(true) {
      expect_listed(reader, bank, "incident={entry.id}&", it => it.incident == at)
    }
  }

  for is_open in [true, false] {
    expect_listed(reader, bank, "open={is_open}&", it => (bank.closed_by(it) is none) == is_open)
    for exposure in bank.exposures {
      all = "open={is_open}&firm=f{exposure.firm}&incident={bank.log[exposure.incident].id}&"
      expect_listed(reader, bank, all, it => {
        it == exposure and (bank.closed_by(it) is none) == is_open
      })
    }
  }
}

fn expect_dependents(reader: TestClient, bank: Bank, firm: Int) {
  sent = read_pages<Dependent>(reader, "/firms/f{firm}/dependents?")
  expect sent.size == bank.dependents(firm).size
  for at, service in bank.dependents(firm) {
    expect sent[at].service == "s{service}"
    expect sent[at].criticality == tier_names[bank.criticalities[service]]
    expect bank.chains(service, firm).any(chain => firm_ids(chain) == sent[at].chain)
  }
}

fn period(from: Date, to: Date) -> Period { Period { from, to, days: from.through(to).size } }

fn expect_gaps(reader: TestClient, bank: Bank, from: Date, to: Date) {
  wanted = bank.firms().map(firm => Gaps {
    firm: "f{firm}",
    tier: bank.reason(firm).map(reason => tier_names[reason.tier]),
    window: period(from, to),
    gaps: bank.gaps(firm, from, to).map(((first, last)) => period(first, last)),
  })

  query = "from={from}&to={to}"
  for gaps in wanted {
    expect json.decode<Gaps>(reader.get("/firms/{gaps.firm}/audit-gaps?{query}").body) == gaps
  }

  expect read_pages<Gaps>(reader, "/audit-gaps?{query}&")
    == wanted.filter(gaps => gaps.tier is not none and not gaps.gaps.is_empty())
}

// Compares every other list. This takes too many requests to do after each step.
pub fn expect_lists(reader: TestClient, bank: Bank) {
  expect_deadlines(reader, bank, "", _ => true)
  for firm in bank.firms() {
    expect_dependents(reader, bank, firm)
    owed = bank.owed(firm) else continue
    for last in [owed.on, later_by(owed.on, -1)] {
      expect_deadlines(reader, bank, "due_by={last}&", on => on <= last)
    }

    for is_overdue in [true, false] {
      both = "due_by={owed.on}&overdue={is_overdue}&"
      expect_deadlines(reader, bank, both, on => on <= owed.on and (on < bank.today) == is_overdue)
    }
  }

  expect_exposure_filters(reader, bank)
  expect_gaps(reader, bank, later_by(bank.today, -500), later_by(bank.today, 1))
  expect_gaps(reader, bank, later_by(bank.today, -5), later_by(bank.today, -2))
}
