import sorted { SortedMap }

// Removes the keys from `first` to `last`, including both. `SortedMap.remove_range` takes time for
// the whole map at each call, which is quadratic when a large map is emptied a key at a time.
pub fn remove<K: Key + Ordered + Copy + Owned, V: Owned>(
  edit map: SortedMap<K, V>,
  first: K,
  last: K,
) {
  proved require map.is_valid()
  claim map.is_valid()
  claim every key: K {
    identical(map.value_of(key), if first <= key <= last { none } else { (old map).value_of(key) })
  }

  while least_key_from(map, first) is some(next) and next <= last {
    decreases map.size
    invariant every key: K {
      first <= key <= last or identical(map.value_of(key), (old map).value_of(key))
    }

    _ = map.remove(next)
  }
}

fn least_key_from<K: Key + Ordered + Copy + Owned, V: Owned>(map: SortedMap<K, V>, first: K) -> K? {
  proved require map.is_valid()
  claim if result is some(key) { key >= first and map.has(key) }
  claim every entry in map.entries() {
    if entry.key >= first { result is some(key) and key <= entry.key }
  }

  var later = map.iter().at_least(first)
  later.next()?.key
}
