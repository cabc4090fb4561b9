// Returns the first index from `from` on whose item isn't `is_before`, or the size if there's none.
// The items that are have to come first. Its steps double, so a nearby answer is found quickly.
pub inline fn gallop<T>(items: [T], from: Size, is_before: fn(T) -> Bool) -> Size {
  require from <= items.size
  claim from <= result <= items.size
  claim result == from or is_before(items[result - 1])
  claim result == items.size or not is_before(items[result])

  var low = from, step = 1
  while low + step <= items.size and is_before(items[low + step - 1]) {
    invariant from <= low <= items.size and step > 0 and (low == from or is_before(items[low - 1]))

    low += step
    step *= 2
  }

  low + items[low..min(low + step - 1, items.size)].partition_point(is_before)
}
