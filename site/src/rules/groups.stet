// Like `group_by`, but each key in `listed` has a group too, even if that's empty.
pub fn of<T: Copy, K: Key + Copy>(
  items: [T],
  listed: [K],
  key: pure fn(T) -> K,
) -> Map<K, List<T>> {
  claim every name: K {
    result.has(name) == (listed.has(name) or items.any(it => key(it) == name))
  }

  claim every name, group in result { identical(group, items.filter(it => key(it) == name)) }

  var found = items.group_by(key)
  for at, name in listed {
    invariant every other: K {
      found.has(other) == (listed[..at].has(other) or items.any(it => key(it) == other))
    }

    invariant every other, group in found { identical(group, items.filter(it => key(it) == other)) }

    if not found.has(name) { found[name] = [] }
  }

  found
}
