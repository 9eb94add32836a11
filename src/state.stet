// The stored data, and the rules that every change to it has to follow.
import unicode
import server/saved_state { Tx }
import server/store
import ./access { Role }
import ./policy { Tier }

// Staff choose each id, so that a chain of them can be read as it is.
pub type Id = Text
  where 1 <= it.size <= 40 and it.bytes.all(byte => byte is 'a'..='z' | '0'..='9' | '-'),
    "must be 1 to 40 lower-case letters, digits or hyphens"

pub type Name = Text
  where not unicode.trim(it).is_empty() and it.char_count() <= 200, "must be 1 to 200 characters"

pub data Service { name: Name, criticality: Tier }

// A service that was recorded twice would count twice.
pub data ServiceIndexes { name: store.Index<Text> }

pub ServiceIndexes is store.Indexes<Text, Service> {
  fn add_keys(edit self, _id: Text, service: Service) {
    @name.add_unique(unicode.name_key(service.name))
  }
}

// A firm may be a supplier, a subcontractor or both. That depends only on its links.
pub data Firm { name: Name }

// A firm that was recorded twice would hide how many services share it.
pub data FirmIndexes { name: store.Index<Text> }

pub FirmIndexes is store.Indexes<Text, Firm> {
  fn add_keys(edit self, _id: Text, firm: Firm) { @name.add_unique(unicode.name_key(firm.name)) }
}

// A link is all in its key, which is the id of a service or a firm, and then of the firm it uses.
pub data Link {}
pub data LinkIndexes { used: store.Index<Text> }

pub LinkIndexes is store.Indexes<(Text, Text), Link> {
  fn add_keys(edit self, key: (Text, Text), _link: Link) { @used.add(key.1) }
}

pub type Links = store.Table<(Text, Text), Link, store.InMemory, LinkIndexes>

pub type State {
  pub services: store.Table<Text, Service, store.InMemory, ServiceIndexes> = store.Table(),
  pub firms: store.Table<Text, Firm, store.InMemory, FirmIndexes> = store.Table(),
  pub suppliers: Links = store.Table(),
  pub subcontractors: Links = store.Table(),
}

pub State is store.Tables

pub const database = saved_state.Database<State>.new()

pub fn State.suppliers_of(self, service: Str) -> List<Text> {
  @suppliers.all().under(service).keys().map(key => key.1)
}

pub fn State.subcontractors_of(self, firm: Str) -> List<Text> {
  @subcontractors.all().under(firm).keys().map(key => key.1)
}

pub fn State.is_linked(self, firm: Str) -> Bool {
  @suppliers.count_by(it => it.used, firm) > 0
    or @subcontractors.count_by(it => it.used, firm) > 0
    or @subcontractors.count_under(firm) > 0
}

pub State is saved_state.Stored {
  keeps_members = true

  // This runs after every change, whichever route made it. If a rule is broken, nothing is saved.
  fn rules(before: State, after: State, edit tx: Tx) {
    // A new table won't compile until it's listed here.
    State { services, firms, suppliers, subcontractors } = after

    is_register_unchanged = services.all_changes(before.services, (_, _, _) => false)
      and firms.all_changes(before.firms, (_, _, _) => false)
      and suppliers.all_changes(before.suppliers, (_, _, _) => false)
      and subcontractors.all_changes(before.subcontractors, (_, _, _) => false)
    tx.guard_rule(
      "only procurement staff change the register",
      tx.role == Role.procurement.number or is_register_unchanged,
    )

    new_links_are_whole = suppliers.all_changes(before.suppliers, ((service, firm), _, link) => {
      link is none or (services.has(service) and firms.has(firm))
    })
      and subcontractors.all_changes(before.subcontractors, ((user, firm), _, link) => {
        link is none or (firms.has(user) and firms.has(firm))
      })

    tx.guard_rule("a new link joins things that are recorded", new_links_are_whole)

    no_loose_ends = services.all_changes(before.services, (id, _, service) => {
      service is not none or suppliers.count_under(id) == 0
    })
      and firms.all_changes(
        before.firms,
        (id, _, firm) => firm is not none or not after.is_linked(id),
      )
    tx.guard_rule("what's removed leaves no links behind", no_loose_ends)

    tx.guard_rule(
      "the quota of links",
      suppliers.size() + subcontractors.size() <= 50_000,
      message: "The limit is 50,000 links.",
    )

    tx.guard_rule(
      "the quota of services",
      services.size() <= 2_000,
      message: "The limit is 2,000 services.",
    )

    tx.guard_rule(
      "the quota of firms",
      firms.size() <= 10_000,
      message: "The limit is 10,000 firms.",
    )
  }
}
