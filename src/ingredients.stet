// Finds the names of a site's ingredients in folded text, as recipes are added.
//
// A search drops each hit that lies inside a longer name, and needn't ask whose name that is. If
// it's one of the query's own spellings, then it's a hit too. So either its highlight takes in the
// shorter hit's, or it lies inside a still longer name, which covers them both.
import masks { bitmask_x64, clear_first_set_bit }
import ./folded { Code, end_mark, is_word }
import ./spans { Span }
import ./trie { Node, Trie, child, childless, root_base }
import ./vocabulary { Spelling }

pub type Ingredients { trie: Trie, pub readonly longest: Size }

pub fn Ingredients.new(rows: [List<Spelling>]) -> Ingredients {
  proved require every name in rows.flatten() { is_word(name) }

  // Nothing is shorter than a name of one character.
  names = rows.flatten().filter(name => name.size > 1)
  Ingredients { trie: Trie.new(names), longest: names.map(name => name.size).max() else 0 }
}

// Returns the size of the longest name that the text starts with.
pub fn Ingredients.longest_starting(self, text: [Code]) -> Size? {
  var longest: Size? = none, base = u32(root_base)
  for at, code in text {
    node = child(@trie.nodes, base, code)
    if node.label / 2 != code { break }
    if node.label % 2 == 1 { longest = at + 1 }
    base = node.base
  }

  longest
}

// Walks down the trie start from this many positions at a time, and all take each step together.
// That way no branch depends on the text, and no load waits for another.
const round_size = 512

type Walk { start: u32 = 0, base: u32 = 0 } where start < round_size

// Returns the occurrences of names of two or more characters, apart from those inside another. Both
// their starts and their ends rise. The text's first code is at `position`.
pub simd fn Ingredients.find_in(self, text: [Code], position: u32) -> List<Span> {
  require text.is_empty() or text[text.size - 1] == end_mark

  var walks = [Walk {}; round_size], found = List<Span>(), reach = u32(0)
  for first in 0..text.size by round_size {
    var longest = [u32(0); round_size]
    measure_names(@trie.nodes, text[first..], edit walks, edit longest)

    for row in 0..round_size by 64 {
      var starts = bitmask_x64(k => longest[row + k] != 0)
      while starts != 0 {
        at = row + starts.trailing_zeros()
        starts = clear_first_set_bit(starts)
        start = position + u32(first + at)
        if start + longest[at] > reach {
          reach = start + longest[at]
          found.push(Span { start, end: reach })
        }
      }
    }
  }

  found
}

// Stores the size of the longest name that starts at each of the text's first positions.
inline fn measure_names(
  nodes: [Node],
  text: [Code],
  edit walks: [Walk; round_size],
  edit longest: [u32; round_size],
) {
  var count = 0
  for start in 0..min(round_size, text.size - 1) {
    first = child(nodes, root_base, text[start])
    second = child(nodes, first.base, text[start + 1])
    walks[count] = Walk { start: u32(start), base: first.base }
    count += Int((first.label / 2 == text[start]) & (second.label / 2 == text[start + 1]))
  }

  var size = u32(1)
  while count > 0 {
    ahead = text[size..]
    size += 1
    var kept = 0
    for turn in 0..count {
      walk = walks[turn]
      code = ahead[walk.start]
      node = child(nodes, walk.base, code)
      longest[walk.start] = max(longest[walk.start], size * u32(Int(node.label == 2 * code + 1)))
      walks[kept] = Walk { start: walk.start, base: node.base }
      kept += Int((node.label / 2 == code) & (node.base != childless))
    }

    count = kept
  }
}
