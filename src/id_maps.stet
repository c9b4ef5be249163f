// Puts a map in the order of its ids, so that the order in which it was filled doesn't show.
part proofs/id_maps

import ./curriculum { Id }

// Whether the two have the same values under the same ids, in any order.
pub spec fn have_same_entries<V: Copy>(a: Map<Id, V>, b: Map<Id, V>) -> Bool {
  every id: Id { identical(a.get(id), b.get(id)) }
}

pub spec fn is_by_id<V: Copy>(map: Map<Id, V>) -> Bool {
  map.keys().strictly_sorted((a, b) => a < b)
}

pub fn sorted_by_id<V: Copy>(take map: Map<Id, V>) -> Map<Id, V> {
  claim have_same_entries(result, old map) and is_by_id(result)

  ids = map.keys().sorted()
  var sorted = Map<Id, V>()
  for at, id in ids {
    invariant sorted.keys() == ids[..at]
    invariant every key: Id {
      identical((old map).get(key), if sorted.has(key) { sorted.get(key) } else { map.get(key) })
    }

    sorted[id] = map.swap_remove(id) else panic("it's one of the keys")
  }

  sorted
}
