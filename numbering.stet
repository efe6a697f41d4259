// Returns the key's position in the set, adding it at the end if it's new.
internal fn number_of<K: Key + Copy + Owned>(edit known: Set<K>, key: K) -> u32 {
  if known.position(key) is some(position) { return u32(position) }
  known.add(key)
  u32(known.size - 1)
}
