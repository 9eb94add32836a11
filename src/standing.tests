fn day(text: Str) -> Day {
  Day.of(Date.parse(text) else panic("that isn't a date")) else panic("that's too late")
}

fn relied_on_at(tier: Tier) -> Reliance {
  Reliance { tier, service: tier.name, criticality: tier, chain: ["acme"] }
}

// A critical firm whose review is due on 2027-02-28.
fn reviewed_in_august() -> Standing {
  var standing = Standing(day("2026-01-01"))
  standing.history.last_review = day("2026-08-31")
  standing.set_reliance(relied_on_at(:critical), day("2026-09-01"))
  standing
}

fn Standing.due_on(self) -> Text {
  @deadline().map(deadline => "{deadline.due.on}") else "never"
}

test "each tier has its own deadlines" {
  new = History { recorded_on: day("2027-01-01") }
  reviewed = History { ..new, last_review: day("2027-01-31") }
  troubled = History { ..reviewed, open_incident: day("2027-02-01") }
  expect Tier.all.map(tier => "{due_at(tier, new).on}")
    == ["2027-04-01", "2027-03-02", "2027-01-31", "2027-01-15"]
  expect Tier.all.map(tier => "{due_at(tier, reviewed).on}")
    == ["2030-01-31", "2029-01-31", "2028-01-31", "2027-07-31"]
  expect Tier.all.map(tier => "{due_at(tier, troubled).on}")
    == ["2027-05-02", "2027-04-02", "2027-03-03", "2027-02-15"]
}

test "an incident never postpones a review" {
  var standing = reviewed_in_august()
  standing.history.open_incident = day("2027-02-27")
  expect standing.due_on() == "2027-02-28" and standing.deadline()?.due.trigger == :periodic_review
}

test "lowering a tier relaxes a review until the day that it's due, and not after" {
  var in_time = reviewed_in_august(), too_late = reviewed_in_august()
  in_time.set_reliance(relied_on_at(:high), day("2027-02-28"))
  too_late.set_reliance(relied_on_at(:high), day("2027-03-01"))
  expect in_time.due_on() == "2027-08-31" and too_late.due_on() == "2027-02-28"
  expect too_late.deadline()?.reliance == relied_on_at(:critical)
}

test "an overdue review outlasts every reliance, until a recent enough one is logged" {
  var standing = reviewed_in_august()
  standing.set_reliance(relied_on_at(:low), day("2027-06-01"))
  standing.set_reliance(none, day("2027-06-02"))
  expect standing.due_on() == "2027-02-28"
  standing.history.last_review = day("2026-10-01")
  expect standing.due_on() == "2027-04-01"
  standing.history.last_review = day("2027-06-03")
  expect standing.due_on() == "never"
}

test "an overdue review outlasts a clock that's set back" {
  var standing = reviewed_in_august()
  standing.set_reliance(none, day("2027-06-01"))
  standing.set_reliance(relied_on_at(:critical), day("2027-01-01"))
  standing.set_reliance(none, day("2027-01-01"))
  expect standing.due_on() == "2027-02-28"
}

test "of two lost tiers that tie, the later by date explains the deadline, or else the last" {
  var standing = reviewed_in_august()
  standing.set_contract_months(1, day("2026-09-01"))
  standing.set_reliance(relied_on_at(:low), day("2026-12-15"))

  (today, tier) =
    each(("2026-12-14", Tier.critical), ("2026-12-15", Tier.low), ("2026-12-16", Tier.low))
  standing.set_reliance(none, day(today))
  expect standing.due_on() == "2026-09-30" and standing.deadline()?.reliance == relied_on_at(tier)
}

test "a tier that goes up and down is remembered once" {
  var standing = reviewed_in_august()
  for _ in 0..5 {
    standing.set_reliance(none, day("2027-01-01"))
    standing.set_reliance(relied_on_at(:critical), day("2027-01-01"))
  }

  expect standing.lowerings.size == 1
}

test "a late incident is judged by each tier that was lost, as of the day that it was" {
  var standing = reviewed_in_august()
  standing.set_reliance(relied_on_at(:high), day("2026-10-01"))
  standing.set_reliance(none, day("2026-12-01"))
  expect standing.due_on() == "never"

  (incident, due_on, tier, lowered_on) = each(
    ("2026-09-16", "2026-09-30", Tier.critical, "2026-10-01"),
    ("2026-09-17", "2026-10-17", Tier.high, "2026-12-01"),
  )
  standing.history.open_incident = day(incident)
  expect standing.due_on() == due_on and standing.deadline()?.reliance == relied_on_at(tier)
  expect standing.deadline()?.lowered_on == day(lowered_on)
}

test "clearing an interval relaxes a review until the day that it's due, and not after" {
  var standing = reviewed_in_august()
  standing.set_contract_months(1, day("2026-09-01"))
  (cleared_on, due_on) = each(("2026-09-30", "2027-02-28"), ("2026-10-01", "2026-09-30"))
  standing.set_contract_months(none, day(cleared_on))
  expect standing.due_on() == due_on
}

test "a review has to be recent enough for the old interval, as of the day that it ended" {
  var standing = reviewed_in_august()
  standing.set_contract_months(1, day("2026-09-01"))
  standing.set_contract_months(none, day("2026-12-15"))
  standing.history.last_review = day("2026-11-14")
  expect standing.due_on() == "2026-12-14"
  standing.history.last_review = day("2026-11-15")
  expect standing.due_on() == "2027-05-15"
}

test "an overdue periodic review is kept, even if an incident's was due before it" {
  var standing = reviewed_in_august()
  standing.set_contract_months(1, day("2026-09-01"))
  standing.history.open_incident = day("2026-09-01")
  standing.set_contract_months(none, day("2026-12-15"))
  expect standing.due_on() == "2026-09-15"
  standing.history.open_incident = none
  expect standing.due_on() == "2026-09-30"
}

test "a first interval doesn't put off a review that sharing made overdue" {
  var standing = reviewed_in_august()
  standing.set_reliance(Reliance { ..relied_on_at(:high), tier: :critical }, day("2026-09-01"))
  standing.set_contract_months(12, day("2027-03-01"))
  expect standing.due_on() == "2027-02-28" and standing.deadline()?.due.contract_months is none
}

test "an interval that goes up and down is remembered once" {
  var standing = reviewed_in_august()
  for months in [2, 3, 1, 3, 1, 3] { standing.set_contract_months(months, day("2027-01-01")) }
  expect standing.lengthenings.size == 1
}

test "of two old intervals that tie, the last explains the deadline, even if the clock is set back" {
  var standing = reviewed_in_august()
  standing.set_contract_months(1, day("2026-09-01"))
  standing.set_reliance(relied_on_at(:low), day("2026-09-01"))
  standing.set_contract_months(none, day("2026-12-15"))

  today = day(each("2026-11-01", "2026-12-20"))
  standing.set_reliance(relied_on_at(:high), today)
  standing.set_contract_months(1, today)
  standing.set_contract_months(none, today)
  expect standing.due_on() == "2026-09-30" and standing.deadline()?.reliance == relied_on_at(:high)
  standing.history.last_review = day("2026-11-14")
  expect standing.due_on() == "2026-12-14"
}

type FewMonths = Int where 1 <= it <= 8
type Days = Int where 0 <= it <= 400
type Change = interval(FewMonths?) | long_interval(ContractMonths) | tier(Tier?) | pass(FewMonths)

test "whenever the last review turns out to have been, one that was ever overdue still is" (
  changes: List<Change>,
  reviewed_after: Days,
) {
  var standing = reviewed_in_august(), today: Date = day("2026-09-01")

  // Each day of a change, and the months between reviews until then.
  var past = List<(Date, Int)>()
  for change in changes {
    if standing.reliance is some(Reliance { tier, .. }) {
      past.push((today, min(tier.months, standing.contract_months else tier.months)))
    }

    match change {
      :interval(months) => standing.set_contract_months(months, today)
      :long_interval(months) => standing.set_contract_months(months, today)
      :tier(tier) => standing.set_reliance(tier.map(it => relied_on_at(it)), today)
      :pass(months) => today = today.plus_months(months) else panic("it's in range")
    }
  }

  reviewed = day("2026-06-01").plus_days(reviewed_after) else panic("it's in range")
  standing.history.last_review = Day.of(reviewed)
  for (then, months) in past {
    due = reviewed.plus_months(months) else panic("it's in range")
    if due < then {
      expect standing.deadline() is some(kept) and kept.due.on <= due
    }
  }
}
