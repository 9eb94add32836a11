// Compares what the server sends with what the model in model.tests says. Firm 1 is "f1" to the
// server, and service 1 is "s1".
import json { Json }
import time { Date }
import server/scenarios { TestClient }
import ./model { Bank, Reason, months, tier_names }

// These don't share the server's types, so they also notice a field that's renamed or left out.
data Because is Json {
  tier: Text,
  review_every_months: Int,
  service: Text,
  criticality: Text,
  chain: List<Text>,
  raised_by_sharing: Bool,
}

data Deadline is Json {
  firm: Text,
  due_on: Date,
  overdue: Bool,
  trigger: Text,
  counted_from: Date,
  because: Because,
  tier_lowered_on: Date?,
}

data Firm is Json {
  id: Text,
  last_review: Date?,
  service_count: Int,
  reliance: Because?,
  deadline: Deadline?,
}

fn firm_ids(firms: [Int]) -> List<Text> { firms.map(firm => "f{firm}") }

fn expect_reason(sent: Because, reason: Reason) {
  expect reason.chains.any(chain => firm_ids(chain) == sent.chain)
  expect sent == Because {
    tier: tier_names[reason.tier],
    review_every_months: months[reason.tier],
    service: "s{reason.service}",
    criticality: tier_names[reason.criticality],
    chain: sent.chain,
    raised_by_sharing: reason.tier > reason.criticality,
  }
}

fn expect_deadline(sent: Deadline?, bank: Bank, firm: Int) {
  expect (sent is none) == (bank.owed(firm) is none)
  (some(deadline), some(owed)) = (sent, bank.owed(firm)) else return
  expect_reason(deadline.because, owed.reason)
  expect deadline == Deadline {
    firm: "f{firm}",
    due_on: owed.on,
    overdue: owed.on < bank.today,
    trigger: owed.trigger,
    counted_from: owed.counted_from,
    because: deadline.because,
    tier_lowered_on: owed.until,
  }
}

fn expect_firm(sent: Firm, bank: Bank, firm: Int) {
  expect sent.id == "f{firm}" and sent.last_review == bank.last_review(firm)
  expect sent.service_count == bank.dependents(firm).size
  expect (sent.reliance is none) == (bank.reason(firm) is none)
  if sent.reliance is some(reliance) and bank.reason(firm) is some(reason) {
    expect_reason(reliance, reason)
  }

  expect_deadline(sent.deadline, bank, firm)
}

pub fn expect_same(reader: TestClient, bank: Bank) {
  firms = json.decode<List<Firm>>(reader.get("/firms").json_at("items"))
  for firm in 0..4 { expect_firm(firms[firm], bank, firm) }

  overdue = [0, 1, 2, 3]
    .filter_map(firm => (try bank.owed(firm)?.on, firm))
    .filter(pair => pair.0 < bank.today)
    .sorted()
  sent = json.decode<List<Deadline>>(reader.get("/deadlines?overdue=true").json_at("items"))
  expect sent.size == overdue.size
  for at, (_, firm) in overdue { expect_deadline(sent[at], bank, firm) }
}
