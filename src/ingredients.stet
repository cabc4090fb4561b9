// Finds the names of a site's ingredients in folded text, as recipes are added.
//
// A search drops each hit that lies inside a longer name, and needn't ask whose name that is. If
// it's one of the query's own spellings, then it's a hit too. So either its highlight takes in the
// shorter hit's, or it lies inside a still longer name, which covers them both.
import masks { bitmask_x64, clear_first_set_bit }
import ./folded { Code, end_mark }
import ./spans { Span }
import ./vocabulary { Spelling }

// The names are a trie, laid out so that a node's child for a code is at its `base` plus the code.
// No two nodes share a base, so a node there that has that code is the right one.
type Node {
  label: u32 = u32.max_value(),  // Twice its code, plus 1 if a name ends here.
  base: u32 = childless,
}

const root_base = 0
const childless = u32.max_value()

// The last node is vacant, and stands for all of those beyond it.
pub type Ingredients { nodes: List<Node>, pub readonly longest: Size } where nodes.size > 0

// Names that share their first `depth` codes, which lead to `node`.
type Branch { names: [Spelling], depth: Size, node: Size? }

pub fn Ingredients.new(rows: [List<Spelling>]) -> Ingredients {
  // Nothing is shorter than a name of one character.
  names = rows.flatten().filter(name => name.size > 1).sorted()
  var nodes = List<Node>(), base = root_base
  var branches: List<Branch> = [Branch { names, depth: 0, node: none }]
  while branches.pop() is some(branch) {
    depth = branch.depth
    children = branch.names.chunks_by(name => name[depth])
    while children.any(child => is_taken(nodes, base + child[0][depth])) { base += 1 }
    if branch.node is some(parent) { nodes[parent].base = u32(base) }

    for child in children {
      code = child[0][depth]
      ending = child.partition_point(name => name.size == depth + 1)
      nodes.grow_to(base + code + 1, Node {})
      nodes[base + code].label = 2 * code + u32(Int(ending > 0))
      if ending < child.size {
        branches.push(Branch { names: child[ending..], depth: depth + 1, node: base + code })
      }
    }

    base += 1
  }

  nodes.push(Node {})
  Ingredients { nodes, longest: names.map(name => name.size).max() else 0 }
}

fn is_taken(nodes: [Node], at: Int) -> Bool { nodes.get(at) is some(node) and node != Node {} }

inline fn child(nodes: [Node], base: u32, code: Code) -> Node {
  nodes[min(Int(base) + Int(code), nodes.size - 1)]
}

// Returns the size of the longest name that the text starts with.
pub fn Ingredients.longest_starting(self, text: [Code]) -> Size? {
  var longest: Size? = none, base = u32(root_base)
  for at, code in text {
    node = child(@nodes, base, code)
    if node.label / 2 != code { break }
    if node.label % 2 == 1 { longest = at + 1 }
    base = node.base
  }

  longest
}

// Walks down the trie start from this many positions at a time, and all take each step together.
// That way no branch depends on the text, and no load waits for another.
const round_size = 512

type Walk { start: u32 = 0, base: u32 = 0 } where start < round_size

// Returns the occurrences of names of two or more characters, apart from those inside another. Both
// their starts and their ends rise. The text's first code is at `position`.
pub simd fn Ingredients.find_in(self, text: [Code], position: u32) -> List<Span> {
  require text.is_empty() or text[text.size - 1] == end_mark

  var walks = [Walk {}; round_size], found = List<Span>(), reach = u32(0)
  for first in 0..text.size by round_size {
    var longest = [u32(0); round_size]
    measure_names(@nodes, text[first..], edit walks, edit longest)

    for row in 0..round_size by 64 {
      var starts = bitmask_x64(k => longest[row + k] != 0)
      while starts != 0 {
        at = row + starts.trailing_zeros()
        starts = clear_first_set_bit(starts)
        start = position + u32(first + at)
        if start + longest[at] > reach {
          reach = start + longest[at]
          found.push(Span { start, end: reach })
        }
      }
    }
  }

  found
}

// Stores the size of the longest name that starts at each of the text's first positions.
inline fn measure_names(
  nodes: [Node],
  text: [Code],
  edit walks: [Walk; round_size],
  edit longest: [u32; round_size],
) {
  var count = 0
  for start in 0..min(round_size, text.size - 1) {
    first = child(nodes, root_base, text[start])
    second = child(nodes, first.base, text[start + 1])
    walks[count] = Walk { start: u32(start), base: first.base }
    count += Int((first.label / 2 == text[start]) & (second.label / 2 == text[start + 1]))
  }

  var size = u32(1)
  while count > 0 {
    ahead = text[size..]
    size += 1
    var kept = 0
    for turn in 0..count {
      walk = walks[turn]
      code = ahead[walk.start]
      node = child(nodes, walk.base, code)
      longest[walk.start] = max(longest[walk.start], size * u32(Int(node.label == 2 * code + 1)))
      walks[kept] = Walk { start: walk.start, base: node.base }
      kept += Int((node.label / 2 == code) & (node.base != childless))
    }

    count = kept
  }
}
