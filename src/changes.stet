// Compares a table as it was before a change with the same table afterward.
import server/store

// Returns the keys of the rows that a change has added, edited or removed.
pub fn changed_keys<K: store.SavedKey, V: Copy + Owned + Equal, By: store.Indexes<K, V>>(
  before: store.Table<K, V, store.InMemory, By>,
  after: store.Table<K, V, store.InMemory, By>,
) -> Set<K> {
  claim every key: K {
    if after.has_same_origin(before) and before.row(key) != after.row(key) { result.has(key) }
  }

  claim if identical(before, after) { result.is_empty() }

  var keys = Set<K>()
  if is_unchanged(before, after) { return keys }
  _ = after.all_changes(before, (key, _, _) => {
    _ = keys.add(key)
    true
  })

  // A proof knows what `all_changes` returns, but not which rows it visits.
  if not after.all_changes(before, (key, _, _) => keys.has(key)) { panic("it visits every change") }
  keys
}

pub fn is_unchanged<K: store.SavedKey, V: Copy + Owned + Equal, By: store.Indexes<K, V>>(
  before: store.Table<K, V, store.InMemory, By>,
  after: store.Table<K, V, store.InMemory, By>,
) -> Bool {
  claim if result and after.has_same_origin(before) {
    every key: K { before.row(key) == after.row(key) }
  }

  claim if identical(before, after) { result }

  after.all_changes(before, (_, _, _) => false)
}
