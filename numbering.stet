// Returns the key's position in the set, adding it at the end if it's new.
internal fn number_of<K: Key + Copy + Owned>(edit known: Set<K>, key: K) -> u32 {
  claim result < known.size and known.key_at(result) == key
  claim if (old known).has(key) {
    identical(known, old known)
  } else {
    identical(known.keys(), (old known).keys() + [key])
  }

  if known.position(key) is some(position) { return u32(position) }
  known.add(key)
  u32(known.size - 1)
}

internal spec fn has_no_repeats<T: Equal>(items: [T]) -> Bool {
  every later in 0..items.size {
    every earlier in 0..later { items[earlier] != items[later] }
  }
}
