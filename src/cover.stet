// Chooses which of a word's pairs to look up.

// Returns the offsets of the pairs to look up, rarest first. `counts[i]` says how often the pair of
// characters i and i + 1 occurs. A pair is left out if rarer ones already cover both its
// characters.
pub fn rarest_cover(counts: [Int]) -> List<Size> {
  require counts.size > 0

  // No character goes unchecked.
  claim every at in 0..=counts.size { covers(result, at) }
  claim every pair in result { pair < counts.size }

  var rarest_first = List.filled_by(counts.size, pair => pair)
  rarest_first.sort_by(pair => counts[pair])

  var is_in_chosen = List.filled(counts.size + 1, false), chosen = List<Size>()
  for rank, pair in rarest_first {
    invariant every done in rarest_first[..rank] { is_in_chosen[done] and is_in_chosen[done + 1] }
    invariant every at in 0..=counts.size { not is_in_chosen[at] or covers(chosen, at) }

    if is_in_chosen[pair] and is_in_chosen[pair + 1] { continue }
    is_in_chosen[pair] = true
    is_in_chosen[pair + 1] = true
    chosen.push(pair)
  }

  chosen
}

pub spec fn covers(pairs: [Size], at: Int) -> Bool {
  any pair in pairs { pair <= at <= pair + 1 }
}
