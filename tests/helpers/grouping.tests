import layers { FieldKey, Layer, merge }

// Merges one pair of neighbors for each pick, until the picks or the pairs run out.
pub fn merge_neighbors<K: FieldKey, V: Equal + Owned + Copy>(
  layers: [Layer<K, V, Int>],
  picks: [u8],
  combine: pure fn(K, V, V) -> V,
) -> List<Layer<K, V, Int>> {
  var stack = copy layers
  for pick in picks {
    if stack.size < 2 { break }
    at = Int(pick) % (stack.size - 1)
    later = stack.remove(at + 1)
    stack[at] = merge(stack[at], later, combine)
  }

  stack
}
