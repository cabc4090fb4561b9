// Why a word starts just where its pairs' lists say that it does.
part of lookup

// Whether the start is a candidate in this part, and has the pairs of the first `count` probes.
spec fn passes(probes: [Probe], count: Int, part: Span, start: u32) -> Bool {
  0 < count <= probes.size
    and part.start <= start < part.end - probes[0].offset
    and every turn in 0..count { probes[turn].list.has_position(start + probes[turn].offset) }
}

proof fn each_is_there_once(list: [u32], from: Int, to: Int) {
  require rise(list)

  spec part = those_in(list, from, to)
  claim rise(part)
  claim every position: u32 {
    part.has(position) == (list.has(position) and from <= position < to)
  }

  claim every position: u32 {
    part.count_of(position) == Int(list.has(position) and from <= position < to)
  }
}

proof fn sorted_ones_rise(unsorted: [u32], sorted: [u32]) {
  require is_permutation(sorted, unsorted), every i in 1..sorted.size { sorted[i - 1] <= sorted[i] }
  require every position: u32 { unsorted.count_of(position) <= 1 }
  claim rise(sorted)
    and every position: u32 { sorted.has(position) == (unsorted.count_of(position) > 0) }
}

proof fn probes_find_word(probes: [Probe], word: [Code], text: [Code], part: Span) {
  require is_word(word), is_between_recipes(text, part.end), probes.size > 0
  require every probe in probes { probe.is_for(word, text) }
  require every at in 0..word.size { is_probed(probes, at) }
  claim every start: u32 {
    passes(probes, probes.size, part, start)
      == (part.start <= start < part.end and occurs_at(text, word, start))
  } by {
    prove every probe in probes {
      probe.list.has_position(start + probe.offset)
        == (text.get(start + probe.offset) == word[probe.offset]
          and text.get(start + probe.offset + 1) == word[probe.offset + 1])
    }

    if not passes(probes, probes.size, part, start) {
      // A word has no end mark, so it can't reach the one that ends the part.
      prove word.get(part.end - 1 - start) != end_mark
    }
  }
}
