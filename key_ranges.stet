import sorted { SortedMap }

// `SortedMap.remove_range`, with a claim that says what it does to each key.
pub fn remove<K: Key + Ordered, V: Owned>(edit map: SortedMap<K, V>, low: K, high: K) {
  proved require map.is_valid()
  claim map.is_valid()
  claim every key: K {
    identical(
      map.value_of(key),
      if low <= key and key < high { none } else { (old map).value_of(key) },
    )
  }

  spec before = map.entries()
  spec from = sorted.count_below(before, low)
  spec to = sorted.count_below(before, high)
  prove every at, entry in before { (at < from) == (entry.key < low) }
  prove every at, entry in before { (at < to) == (entry.key < high) }
  map.remove_range(low, high)
  prove every entry in map.entries() {
    not (low <= entry.key and entry.key < high)
      and identical((old map).value_of(entry.key), some(entry.value))
  }

  prove every at, entry in before {
    if at < from { identical(map.entries()[at], entry) }
  }

  prove every at, entry in before {
    if from < to and at >= to { identical(map.entries()[at - (to - from)], entry) }
  }

  prove every entry in before {
    (low <= entry.key and entry.key < high) or identical(map.value_of(entry.key), some(entry.value))
  }
}
