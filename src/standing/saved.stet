// How a standing is saved, and how earlier releases saved one.
part of standing

pub Standing is store.Row {
  version = 2

  fn upgrade(take old: StandingV1) -> Standing {
    Standing {
      history: old.history,
      reliance: old.reliance,
      lowerings: old.lowerings,
      contract_months: old.contract_months,
      lengthenings: if old.lengthening is some(kept) { [kept] } else { [] },
    }
  }
}

// A standing as earlier releases saved it.
data StandingV1 {
  history: History,
  reliance: Reliance? = none,
  lowerings: List<Lowering> = [],
  contract_months: ContractMonths? = none,
  lengthening: Lengthening? = none,
}

pub StandingV1 is store.Row
