// A set of names, laid out so that a node's child for a code is at its `base` plus the code. No two
// nodes share a base, so a node there that has that code is the right one.
part proofs/trie

import ./folded { Code, code_bits, end_mark, is_word }
import ./vocabulary { Spelling }

pub data Node {
  label: u32 = u32.max_value(),  // Twice its code, plus 1 if a name ends here.
  base: u32 = childless,
}

pub const root_base = 0
pub const childless = u32.max_value()

// Past this, a node's children could be mistaken for those of a childless one.
const last_base = childless - (2 << code_bits)

// The last node is vacant, and stands for all of those beyond it.
pub type Trie {
  pub readonly nodes: List<Node>,
  pub readonly names: ProofOnly<List<Spelling>>,
  prefixes: ProofOnly<Prefixes>,
} where nodes.size > 0
  claim @nodes.size < childless and @nodes[@nodes.size - 1] == Node {}
  claim is_laid_out(@nodes, @prefixes, @names, [])

// Names that go on past their first `depth` codes, which they share. Those lead to `node`.
type Branch { names: [Spelling], depth: Size, node: Size }

pub fn Trie.new(names: [Spelling]) -> Trie {
  proved require every name in names { is_word(name) }
  claim result.names == names

  sorted = names.sorted()
  var nodes = List<Node>(), branches = List<Branch>(), base: Size = root_base
  spec var prefixes = Prefixes().with_entry(root_base, [])

  proof all_go_on_from_root(sorted, names)
  add_children(
    edit nodes,
    edit branches,
    children_of(sorted, 0, proof_only([]), proof_only(names)),
    0,
    base,
    proof_only([]),
    proof_only(names),
  )
  proof root_is_laid_out(nodes, branches, names)

  while not branches.is_empty() {
    invariant base <= last_base and nodes.size <= base + (1 << code_bits)
    invariant is_under_way(nodes, branches, prefixes, base, names)
    decreases last_base - base

    spec (earlier, pending, earlier_base) = (nodes, branches, base)
    branch = branches.pop() else never
    spec prefix = path_to(nodes, prefixes, branch.node)
    children = children_of(branch.names, branch.depth, proof_only(prefix), proof_only(names))
    base = free_base(nodes, children, branch.depth, base + 1)
    add_children(
      edit nodes,
      edit branches,
      children,
      branch.depth,
      base,
      proof_only(prefix),
      proof_only(names),
    )
    proof branch_is_laid_out(earlier, pending, prefixes, earlier_base, nodes, branches, base, names)
    nodes[branch.node].base = u32(base)
    spec prefixes = prefixes.with_entry(base, prefix)
  }

  proof vacant_node_changes_nothing(nodes, prefixes, base, names)
  nodes.push(Node {})
  Trie { nodes, names: proof_only(names), prefixes: proof_only(prefixes) }
}

// Groups a branch's names by their next code.
fn children_of(
  members: [Spelling],
  depth: Size,
  prefix: ProofOnly<Spelling>,
  names: ProofOnly<List<Spelling>>,
) -> List<[Spelling]> {
  proved require prefix.size == depth and are_all_with(members, prefix, depth + 1, names)
  claim are_children(result, prefix, names)

  var children = List<[Spelling]>(), start: Size = 0
  while start < members.size {
    invariant start == 0
      or start == members.size
      or members[start - 1][depth] < members[start][depth]
    invariant every child in children {
      start > 0 and child_code(child, depth) <= members[start - 1][depth]
    }

    invariant every i in 0..start {
      any child in children { child_code(child, depth) == members[i][depth] }
    }

    decreases members.size - start

    var end = start + 1
    while end < members.size and members[end][depth] == members[start][depth] { end += 1 }

    proof run_is_child(members, start, end, prefix, names)
    children.push(members[start..end])
    start = end
  }

  children
}

// Returns the first base, from `from` on, at which all the children's nodes are vacant.
fn free_base(nodes: [Node], children: [[Spelling]], depth: Size, from: Size) -> Size {
  proved require every child in children { child.size > 0 and child[0].size > depth }
  claim from <= result <= last_base
  claim every child in children { node_at(nodes, result + child_code(child, depth)) == Node {} }

  for base in from..=Int(last_base) {
    if not children.any(child => is_taken(nodes, base + child[0][depth])) { return base }
  }

  too_many_names()
}

pub fn too_many_names() -> never { panic("the ingredients' names need over 32 GB") }

fn is_taken(nodes: [Node], at: Int) -> Bool { nodes.get(at) is some(node) and node != Node {} }

// Gives each child a node, and a branch if any of its names go on.
fn add_children(
  edit nodes: List<Node>,
  edit branches: List<Branch>,
  take children: List<[Spelling]>,
  depth: Size,
  base: Size,
  prefix: ProofOnly<Spelling>,
  names: ProofOnly<List<Spelling>>,
) {
  from children

  proved require prefix.size == depth
    and are_children(children, prefix, names)
    and base <= last_base
  proved require every child in children {
    node_at(nodes, base + child_code(child, depth)) == Node {}
  }

  claim old nodes.size <= nodes.size <= max(old nodes.size, base + (1 << code_bits))
  claim adds_children(old nodes, old branches, nodes, branches, base, prefix, names)
  claim has_children(nodes, base, prefix, names)

  for turn, child in children {
    invariant every i in 0..turn {
      node_at(nodes, base + child_code(children[i], depth)).label / 2
        == child_code(children[i], depth)
    }

    code = child[0][depth]
    ending = child.partition_point(name => name.size == depth + 1)
    proof shortest_come_first(child, prefix + [code], ending, names)
    nodes.grow_to(base + code + 1, Node {})
    nodes[base + code].label = 2 * u32(code) + u32(Int(ending > 0))
    if ending < child.size {
      branches.push(Branch { names: child[ending..], depth: depth + 1, node: base + code })
    }
  }
}

pub inline fn child(nodes: [Node], base: u32, code: Code) -> Node {
  require nodes.size > 0

  nodes[min(Int(base) + Int(code), nodes.size - 1)]
}

pub const root = Node { label: 0, base: root_base }

pub inline fn Node.has_code(self, code: Code) -> Bool { @label / 2 == code }

pub inline fn Node.ends_name(self) -> Bool { @label % 2 == 1 }

// Both of those in one comparison, for the loop that finds names, which has no branches.
pub inline fn Node.ends_name_with(self, code: Code) -> Bool { @label == 2 * u32(code) + 1 }

// Returns the node that these further codes lead to, or none if no name goes on with them.
pub fn Trie.follow(self, from: Node, codes: [Code]) -> Node? {
  var node = from
  for code in codes {
    node = child(@nodes, node.base, code)
    if not node.has_code(code) { return none }
  }

  node
}

// Whether a walk that has read this word has reached this base.
pub spec fn Trie.leads_to(self, word: [Code], base: u32) -> Bool {
  opaque

  if base == childless { not goes_on(word, @names) } else { @prefixes.get(base) == word }
}

// Whether a name starts with the word, and is longer.
pub spec fn goes_on(word: [Code], names: [Spelling]) -> Bool {
  opaque

  any name in names { extends(name, word, word.size + 1) }
}

// Whether the name starts with the word, and has at least this size.
pub spec fn extends(name: [Code], word: [Code], size: Int) -> Bool {
  name.size >= size and name.size >= word.size and name[..word.size] == word
}

pub proof fn walk_starts_at_root(trie: Trie) { claim trie.leads_to([], root_base) }

// Each step of a walk tells whether it has read a name, and whether it could yet.
pub proof fn step_is_right(trie: Trie, word: [Code], base: u32, code: Code) {
  require trie.leads_to(word, base)

  spec node = child(trie.nodes, base, code)
  spec longer = word + [code]
  claim trie.names.has(longer) == node.ends_name_with(code)
  claim if node.has_code(code) {
    trie.leads_to(longer, node.base) and code != end_mark
  } else {
    not goes_on(longer, trie.names)
  }
}
