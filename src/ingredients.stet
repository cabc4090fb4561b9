// Finds the names of a site's ingredients in folded text, as recipes are added.
//
// A search drops each hit that lies inside a longer name, and needn't ask whose name that is.
// proofs/dropping.stet shows why.
part proofs/ingredients

import masks { bitmask_x64, clear_first_set_bit, first_set_bit }
import ./folded { Code, end_mark, is_between_recipes, is_word }
import ./spans { Span, are_staggered, is_covered }
import ./trie {
  Node, Trie, child, childless, extends, goes_on, root, root_base, step_is_right,
  walk_starts_at_root,
}
import ./vocabulary { Spelling }

pub type Ingredients { trie: Trie, pub readonly longest: Size }
  claim every name in @trie.names { is_word(name) and 1 < name.size <= @longest }

pub fn Ingredients.new(rows: [List<Spelling>]) -> Ingredients {
  proved require every name in rows.flatten() { is_word(name) }
  claim result.names() == rows.flatten().filter(name => name.size > 1)

  // A name of one character can't hide a hit, since none is shorter.
  names = rows.flatten().filter(name => name.size > 1)
  var longest: Size = 0
  for name in names { longest = max(longest, name.size) }
  Ingredients { trie: Trie.new(names), longest }
}

pub spec fn Ingredients.names(self) -> [Spelling] { @trie.names }

pub spec fn Ingredients.is_name(self, text: [Code], start: Int, end: Int) -> Bool {
  opaque

  claim if result {
    0 <= start and start + 1 < end <= min(text.size, start + @longest)
  }

  0 <= start < end <= text.size and @names().has(text[start..end])
}

// Whether a longer name covers the hit. The text's first code is at `position`.
pub spec fn Ingredients.hides(self, text: [Code], position: Int, hit: Span) -> Bool {
  opaque

  any name: Span {
    @is_name(text, name.start - position, name.end - position) and name.covers(hit) and name != hit
  }
}

// Whether these are names, and cover all the names that start among the text's first `count` codes.
pub spec fn Ingredients.are_outermost(
  self,
  found: [Span],
  text: [Code],
  position: Int,
  count: Int,
) -> Bool {
  opaque

  are_staggered(found)
    and (every name in found {
      name.start - position < count and @is_name(text, name.start - position, name.end - position)
    })
    and every name: Span {
      if name.start - position < count
          and @is_name(text, name.start - position, name.end - position) {
        is_covered(name, found)
      }
    }
}

// Returns the size of the longest name that starts here, or 0 if none does.
pub fn Ingredients.longest_at(self, text: [Code], start: Size) -> Size {
  proved require start <= text.size
  claim @is_longest(text, start, result, text.size)

  var longest: Size = 0, base = u32(root_base)
  for at in start..text.size {
    proof walk_goes_on(self, text, start, at, base, longest)
    code = text[at]
    node = child(@trie.nodes, base, code)
    if not node.has_code(code) { break }
    if node.ends_name() { longest = at + 1 - start }
    base = node.base
  }

  longest
}

// Some codes that a name begins with. This lets a caller read a name a part at a time.
pub type PartialName { node: Node }

pub fn PartialName.empty() -> PartialName { PartialName { node: root } }

// Whether the codes are all of a name. Like the rest of this module, it overlooks a name of one.
pub fn PartialName.is_complete(self) -> Bool { @node.ends_name() }

// Adds these codes, or returns none if no name goes on with them.
pub fn Ingredients.follow(self, name: PartialName, codes: [Code]) -> PartialName? {
  PartialName { node: try @trie.follow(name.node, codes) }
}

// Walks down the trie start from this many positions at a time, and all take each step together.
// That way no branch depends on the text, and no load waits for another.
const round_size = 512

type Walk { start: u32 = 0, base: u32 = 0 } where start < round_size
type WalkCount = Int where 0 <= it <= round_size

// Returns the occurrences of names of two or more characters, apart from those inside another. Both
// their starts and their ends rise. The text's first code is at `position`.
pub simd fn Ingredients.find_in(self, text: [Code], position: u32) -> List<Span> {
  proved require is_between_recipes(text, text.size) and position + text.size <= u32.max_value()
  claim @are_outermost(result, text, position, text.size)

  var walks = [Walk {}; round_size], found = List<Span>(), reach = u32(0), first: Size = 0
  while first < text.size {
    invariant @are_outermost(found, text, position, first) and reach == reach_of(found)

    var longest = [u32(0); round_size]
    @measure_names(text[first..], edit walks, edit longest)

    for row in 0..round_size / 64 {
      invariant @are_outermost(found, text, position, first + 64 * row) and reach == reach_of(found)

      sizes = longest[64 * row..][..64]
      prove every k in 0..64 { @is_longest(text, first + 64 * row + k, sizes[k], text.size) } by {
        longest_in_whole(self, text, first, 64 * row + k, longest[64 * row + k])
      }

      @add_outermost(edit found, edit reach, sizes, position, first + 64 * row, proof_only(text))
    }

    first += round_size
  }

  found
}

// Adds the names of these sizes, which start from `first` on, if they end past all earlier ones.
inline fn Ingredients.add_outermost(
  self,
  edit found: List<Span>,
  edit reach: u32,
  sizes: [u32],
  position: u32,
  first: Size,
  text: ProofOnly<List<Code>>,
) {
  require sizes.size == 64
  proved require position + text.size <= u32.max_value()
  proved require every k in 0..64 { @is_longest(text, first + k, sizes[k], text.size) }
  proved require @are_outermost(found, text, position, first) and reach == reach_of(found)
  claim @are_outermost(found, text, position, first + 64) and reach == reach_of(found)

  var starts = bitmask_x64(k => sizes[k] != 0)
  spec var done = 0
  while starts != 0 {
    invariant 0 <= done <= 64 and reach == reach_of(found)
    invariant @are_outermost(found, text, position, first + done)
    invariant every k in 0..64 { has_bit(starts, k) == (k >= done and sizes[k] != 0) }

    at = first_set_bit(starts)
    prove done <= at < 64 and sizes[at] != 0
    starts = clear_first_set_bit(starts)
    proof none_start_between(self, found, text, position, first, sizes, done, at)
    proof one_more_starts(self, found, text, position, first + at, sizes[at])

    start = position + u32(first + at)
    if start + sizes[at] > reach {
      reach = start + sizes[at]
      found.push(Span { start, end: reach })
    }

    spec done = at + 1
  }

  proof zero_has_no_bits()
  proof none_start_between(self, found, text, position, first, sizes, done, 64)
}

// Stores the size of the longest name that starts at each of the text's first positions.
inline fn Ingredients.measure_names(
  self,
  text: [Code],
  edit walks: [Walk; round_size],
  edit longest: [u32; round_size],
) {
  proved require 0 < text.size <= u32.max_value() and text[text.size - 1] == end_mark
  proved require every size in longest { size == 0 }
  claim every start in 0..round_size { @is_longest(text, start, longest[start], text.size) }

  var count = @start_walks(text, edit walks), size = u32(1)
  while count > 0 {
    decreases text.size - size

    count = @advance_walks(text, edit walks, count, size, edit longest)
    size += 1
  }
}

// Takes the first step from each position, and keeps the walks that can take a second.
inline fn Ingredients.start_walks(self, text: [Code], edit walks: [Walk; round_size]) -> WalkCount {
  proved require text.size > 0
  claim every turn in 0..result { @is_walking(text, walks[turn], 1, 0) }
  claim every start in 0..round_size {
    @is_longest(text, start, 0, text.size) or has_walk(walks, 0, result, start)
  }

  claim starts_rise(walks, result)

  nodes = @trie.nodes[..]
  var count = 0
  for start in 0..min(round_size, text.size - 1) {
    invariant every turn in 0..count {
      walks[turn].start < start and @is_walking(text, walks[turn], 1, 0)
    }

    proof first_two_steps(self, text, start)
    first = child(nodes, root_base, text[start])
    second = child(nodes, first.base, text[start + 1])
    walks[count] = Walk { start: u32(start), base: first.base }
    count += Int(first.has_code(text[start]) & second.has_code(text[start + 1]))
  }

  count
}

// Takes another step in each walk that has read `size` codes, and keeps those that can go on.
inline fn Ingredients.advance_walks(
  self,
  text: [Code],
  edit walks: [Walk; round_size],
  count: WalkCount,
  size: u32,
  edit longest: [u32; round_size],
) -> WalkCount {
  proved require size < text.size <= u32.max_value() and text[text.size - 1] == end_mark
  proved require every turn in 0..count {
    @is_walking(text, walks[turn], size, longest[walks[turn].start])
  }

  proved require every start in 0..round_size {
    @is_longest(text, start, longest[start], text.size) or has_walk(walks, 0, count, start)
  }

  proved require starts_rise(walks, count)
  claim every turn in 0..result {
    @is_walking(text, walks[turn], size + 1, longest[walks[turn].start])
  }

  claim every start in 0..round_size {
    @is_longest(text, start, longest[start], text.size) or has_walk(walks, 0, result, start)
  }

  claim starts_rise(walks, result)

  nodes = @trie.nodes[..]
  ahead = text[size..]
  longer = size + 1
  var kept = 0
  for turn in 0..count {
    invariant every later in turn..count {
      walks[later] == (old walks)[later]
        and longest[walks[later].start] == (old longest)[walks[later].start]
    }

    invariant every done in 0..kept {
      (turn == count or walks[done].start < (old walks)[turn].start)
        and @is_walking(text, walks[done], size + 1, longest[walks[done].start])
    }

    invariant every start in 0..round_size {
      @is_longest(text, start, longest[start], text.size)
        or has_walk(walks, 0, kept, start)
        or has_walk(old walks, turn, count, start)
    }

    walk = walks[turn]
    proof walk_goes_on(self, text, walk.start, walk.start + size, walk.base, longest[walk.start])
    code = ahead[walk.start]
    node = child(nodes, walk.base, code)
    longest[walk.start] = max(longest[walk.start], longer * u32(Int(node.ends_name_with(code))))
    walks[kept] = Walk { start: walk.start, base: node.base }

    kept += Int(node.has_code(code) & (node.base != childless))
  }

  kept
}
