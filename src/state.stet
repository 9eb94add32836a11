// The stored data, and the rules that every change to it has to follow.
import unicode
import server/saved_state { Tx }
import server/store
import ./access { Role }
import ./policy { Tier }

// Staff choose each id, so that a chain of them can be read as it is.
pub type Id = Text
  where 1 <= it.size <= 40 and it.bytes.all(byte => byte is 'a'..='z' | '0'..='9' | '-'),
    "must be 1 to 40 lower-case letters, digits or hyphens"

pub type Name = Text
  where not unicode.trim(it).is_empty() and it.char_count() <= 200, "must be 1 to 200 characters"

pub data Service { name: Name, criticality: Tier }

// A service that was recorded twice would count twice.
pub data ServiceIndexes { name: store.Index<Text> }

pub ServiceIndexes is store.Indexes<Text, Service> {
  fn add_keys(edit self, _id: Text, service: Service) {
    @name.add_unique(unicode.name_key(service.name))
  }
}

// A firm may be a supplier, a subcontractor or both. That depends only on its links.
pub data Firm { name: Name }

// A firm that was recorded twice would hide how many services share it.
pub data FirmIndexes { name: store.Index<Text> }

pub FirmIndexes is store.Indexes<Text, Firm> {
  fn add_keys(edit self, _id: Text, firm: Firm) { @name.add_unique(unicode.name_key(firm.name)) }
}

pub type State {
  pub services: store.Table<Text, Service, store.InMemory, ServiceIndexes> = store.Table(),
  pub firms: store.Table<Text, Firm, store.InMemory, FirmIndexes> = store.Table(),
}

pub State is store.Tables

pub const database = saved_state.Database<State>.new()

pub State is saved_state.Stored {
  keeps_members = true

  // This runs after every change, whichever route made it. If a rule is broken, nothing is saved.
  fn rules(before: State, after: State, edit tx: Tx) {
    // A new table won't compile until it's listed here.
    State { services, firms } = after

    is_register_unchanged = services.all_changes(before.services, (_, _, _) => false)
      and firms.all_changes(before.firms, (_, _, _) => false)
    tx.guard_rule(
      "only procurement staff change the register",
      tx.role == Role.procurement.number or is_register_unchanged,
    )

    tx.guard_rule(
      "the quota of services",
      services.size() <= 2_000,
      message: "The limit is 2,000 services.",
    )

    tx.guard_rule(
      "the quota of firms",
      firms.size() <= 10_000,
      message: "The limit is 10,000 firms.",
    )
  }
}
