// Why laying out one branch at a time gives a trie of just the names.
part of trie

// For each base that's in use, the codes that lead to the node that has it.
type Prefixes = SpecMap<Int, Spelling>

spec fn node_at(nodes: [Node], at: Int) -> Node { nodes.get(at) else Node {} }

spec fn path_of(node: Node, at: Int, prefixes: Prefixes) -> [Code] {
  code = Code.of(node.label / 2) else return []
  (prefixes.get(at - code) else []) + [code]
}

spec fn path_to(nodes: [Node], prefixes: Prefixes, at: Int) -> [Code] {
  path_of(node_at(nodes, at), at, prefixes)
}

spec fn is_right(
  node: Node,
  at: Int,
  prefixes: Prefixes,
  names: [Spelling],
  is_pending: Bool,
) -> Bool {
  opaque

  code = Int(node.label / 2)
  path = path_of(node, at, prefixes)
  code < 1 << code_bits
    and code != end_mark
    and prefixes.has(at - code)
    and (node.label % 2 == 1) == names.has(path)
    and if node.base == childless {
      is_pending or not goes_on(path, names)
    } else {
      prefixes.get(node.base) == path
    }
}

spec fn has_children(nodes: [Node], base: Int, prefix: [Code], names: [Spelling]) -> Bool {
  opaque

  every name in names {
    if extends(name, prefix, prefix.size + 1) {
      node_at(nodes, base + name[prefix.size]).label / 2 == name[prefix.size]
    }
  }
}

spec fn has_branch(branches: [Branch], node: Int) -> Bool {
  opaque

  any branch in branches { branch.node == node }
}

spec fn is_laid_out(
  nodes: [Node],
  prefixes: Prefixes,
  names: [Spelling],
  pending: [Branch],
) -> Bool {
  opaque

  prefixes.get(root_base) == []
    and (every at, node in nodes {
      node == Node {} or is_right(node, at, prefixes, names, has_branch(pending, at))
    })
    and every base: Int {
      if prefixes.get(base) is some(prefix) { has_children(nodes, base, prefix, names) }
    }
}

spec fn Branch.is_for(self, prefix: [Code], names: [Spelling]) -> Bool {
  @depth == prefix.size
    and @depth <= Size.max_items()
    and are_all_with(@names, prefix, @depth + 1, names)
}

spec fn is_under_way(
  nodes: [Node],
  branches: [Branch],
  prefixes: Prefixes,
  last: Int,
  names: [Spelling],
) -> Bool {
  opaque

  is_laid_out(nodes, prefixes, names, branches)
    and (every base: Int { base <= last or not prefixes.has(base) })
    and every branch in branches {
      node_at(nodes, branch.node) != Node {}
        and branch.is_for(path_to(nodes, prefixes, branch.node), names)
    }
}

// Whether the members are, in order, just the names that have the prefix and at least this size.
spec fn are_all_with(members: [Spelling], prefix: [Code], size: Int, names: [Spelling]) -> Bool {
  opaque

  (every j in 0..members.size {
    every i in 0..j { members[i] <= members[j] }
  })
    and (every name in members {
      is_word(name) and names.has(name) and extends(name, prefix, size)
    })
    and every name in names { members.has(name) or not extends(name, prefix, size) }
}

spec fn child_code(child: [Spelling], depth: Int) -> Code {
  if child.size > 0 and 0 <= depth < child[0].size { child[0][depth] } else { 0 }
}

spec fn is_child(child: [Spelling], prefix: [Code], names: [Spelling]) -> Bool {
  child.size > 0
    and child[0].size > prefix.size
    and child_code(child, prefix.size) != end_mark
    and are_all_with(child, prefix + [child_code(child, prefix.size)], 0, names)
}

spec fn are_children(children: [[Spelling]], prefix: [Code], names: [Spelling]) -> Bool {
  depth = prefix.size
  (every child in children { is_child(child, prefix, names) })
    and (every j in 0..children.size {
      every i in 0..j {
        child_code(children[i], depth) < child_code(children[j], depth)
      }
    })
    and every name in names {
      if extends(name, prefix, depth + 1) {
        any child in children { child_code(child, depth) == name[depth] }
      }
    }
}

proof fn all_go_on_from_root(sorted: [Spelling], names: [Spelling]) {
  require is_permutation(sorted, names), every name in names { is_word(name) }
  require every j in 0..sorted.size {
    every i in 0..j { sorted[i] <= sorted[j] }
  }

  claim are_all_with(sorted, [], 1, names)
}

proof fn run_is_child(
  members: [Spelling],
  start: Int,
  end: Int,
  prefix: [Code],
  names: [Spelling],
) {
  spec depth = prefix.size

  require are_all_with(members, prefix, depth + 1, names), 0 <= start < end <= members.size
  require every name in members { name.size > depth }

  spec code = members[start][depth]

  require start == 0 or members[start - 1][depth] < code
  require members[end - 1][depth] == code, end == members.size or members[end][depth] != code

  claim is_child(members[start..end], prefix, names)
}

proof fn shortest_come_first(members: [Spelling], word: [Code], ending: Int, names: [Spelling]) {
  require are_all_with(members, word, 0, names), 0 <= ending <= members.size
  require ending == 0 or members[ending - 1].size == word.size
  require ending == members.size or members[ending].size != word.size
  claim names.has(word) == (ending > 0)
  claim ending < members.size or not goes_on(word, names)
  claim are_all_with(members[ending..], word, word.size + 1, names)
}

spec fn is_new_child(
  node: Node,
  code: Int,
  prefix: [Code],
  names: [Spelling],
  is_pending: Bool,
) -> Bool {
  opaque

  if not 0 <= code < 1 << code_bits or code == end_mark { return false }
  path = prefix + [Code(code)]
  node.label == 2 * code + Int(names.has(path))
    and node.base == childless
    and (is_pending or not goes_on(path, names))
}

// Whether all that's new is some children of the prefix, in nodes that were vacant.
spec fn adds_children(
  earlier: [Node],
  pending: [Branch],
  nodes: [Node],
  branches: [Branch],
  base: Int,
  prefix: [Code],
  names: [Spelling],
) -> Bool {
  opaque

  pending.size <= branches.size
    and (every i, branch in pending { branches[i] == branch })
    and (every at: Int {
      node_at(nodes, at) == node_at(earlier, at)
        or (node_at(earlier, at) == Node {}
          and is_new_child(node_at(nodes, at), at - base, prefix, names, has_branch(branches, at)))
    })
    and every i in pending.size..branches.size {
      is_new_branch(branches[i], node_at(nodes, branches[i].node), base, prefix, names)
    }
}

spec fn is_new_branch(
  branch: Branch,
  node: Node,
  base: Int,
  prefix: [Code],
  names: [Spelling],
) -> Bool {
  opaque

  code = branch.node - base
  0 <= code < 1 << code_bits
    and node.label / 2 == code
    and branch.is_for(prefix + [Code(code)], names)
}

proof fn root_is_laid_out(nodes: [Node], branches: [Branch], names: [Spelling]) {
  spec prefixes = Prefixes().with_entry(root_base, [])

  require adds_children([], [], nodes, branches, root_base, [], names), nodes.size < childless
  require has_children(nodes, root_base, [], names)

  claim is_under_way(nodes, branches, prefixes, root_base, names)
}

proof fn branch_is_laid_out(
  earlier: [Node],
  pending: [Branch],
  prefixes: Prefixes,
  last: Size,
  nodes: [Node],
  branches: [Branch],
  base: Size,
  names: [Spelling],
) {
  require is_under_way(earlier, pending, prefixes, last, names), pending.size > 0

  spec parent = pending[pending.size - 1].node
  spec rest = pending[..pending.size - 1]
  spec prefix = path_to(earlier, prefixes, parent)

  require prefix.size <= Size.max_items(), last < base <= last_base, parent < nodes.size < childless
  require adds_children(earlier, rest, nodes, branches, base, prefix, names)
  require has_children(nodes, base, prefix, names)

  spec linked = nodes.with_item_at(parent, Node { label: nodes[parent].label, base: u32(base) })
  spec more = prefixes.with_entry(base, prefix)
  claim is_under_way(linked, branches, more, base, names)

  prove every at, node in linked {
    node == Node {} or is_right(node, at, more, names, has_branch(branches, at))
  } by {
    if node_at(nodes, at) == node_at(earlier, at) {
      node_stays_right(
        earlier[at],
        at,
        prefixes,
        base,
        prefix,
        names,
        has_branch(pending, at),
        has_branch(branches, at),
      )
    }
  }

  prove every other: Int {
    if more.get(other) is some(word) { has_children(linked, other, word, names) }
  }
}

proof fn node_stays_right(
  node: Node,
  at: Int,
  prefixes: Prefixes,
  base: Size,
  prefix: [Code],
  names: [Spelling],
  was_pending: Bool,
  is_pending: Bool,
) {
  require is_right(node, at, prefixes, names, was_pending),
    not prefixes.has(base),
    base <= last_base

  spec more = prefixes.with_entry(base, prefix)
  claim path_of(node, at, more) == path_of(node, at, prefixes)
  claim if is_pending or not was_pending { is_right(node, at, more, names, is_pending) }
  claim if prefix == path_of(node, at, prefixes) {
    is_right(Node { label: node.label, base: u32(base) }, at, more, names, is_pending)
  }
}

proof fn vacant_node_changes_nothing(
  nodes: [Node],
  prefixes: Prefixes,
  base: Int,
  names: [Spelling],
) {
  require is_under_way(nodes, [], prefixes, base, names)
  claim is_laid_out(nodes + [Node {}], prefixes, names, [])
}
