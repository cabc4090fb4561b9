// Which ingredients are kinds of which.
part proofs/kinds

import graph
import ./folded { is_word }
import ./folding { Folding }
import ./lexicon { Lexicon }
import ./tables { BadKinds, KindsRow }
import ./vocabulary { Spelling, are_words }

pub type Kinds {
  rows: List<List<Spelling>> = [],  // The kinds in each row, folded.

  // The numbers of the rows that apply to a term or a kind.
  rows_by_spelling: Map<Spelling, List<Size>> = Map(),
}
  claim every row in @rows { are_words(row) }
  claim every _, numbers in @rows_by_spelling {
    every number in numbers { number < @rows.size }
  }

pub fn Kinds.empty() -> Kinds { Kinds {} }

pub fn Kinds.new(rows: [KindsRow], lexicon: Lexicon) -> Kinds fails BadKinds {
  proved require lexicon.names_are_words()

  names = Set.of(lexicon.names.flatten())

  var kinds = Kinds {}
  for row in rows {
    general = fold_name(row.0, row, names, lexicon.folding)
    kinds.add_row(
      lexicon.vocabulary.spellings(general),
      row.1.map(name => fold_name(name, row, names, lexicon.folding)),
    )
  }

  if kinds.row_in_circle() is some(number) {
    fail :kind_of_itself(
      rows.get(number) else panic("a circle has only the nodes that it was given")
    )
  }

  kinds
}

fn Kinds.add_row(edit self, spellings: [Spelling], take row: List<Spelling>) {
  proved require are_words(row)
  claim @rows.size == old @rows.size + 1

  number = @rows.size
  @rows.push(row)
  for spelling in spellings { @rows_by_spelling.get_or_insert(spelling, []).push(number) }
}

fn fold_name(name: Str, row: KindsRow, names: Set<Spelling>, characters: Folding) -> Spelling
    fails BadKinds {
  claim if succeeds { names.has(result) }

  spelling = characters.fold(name).codes
  if not names.has(spelling) { fail :unlisted_name(name, row) }
  spelling
}

// A row leads to its kinds, and a name to the rows that apply to it.
type Node = row(Size) | name(Spelling)

fn Kinds.row_in_circle(self) -> Size? {
  var nodes = List<Node>(), edges = List<(Node, Node)>()
  for number, row in @rows {
    nodes.push(:row(number))
    for kind in row {
      if @rows_by_spelling.has(kind) { edges.push((:row(number), :name(kind))) }
    }
  }

  for name, numbers in @rows_by_spelling {
    nodes.push(:name(name))
    for number in numbers { edges.push((:name(name), :row(number))) }
  }

  :cycle(circle) = graph.dependency_order(nodes, edges) else return none
  for node in circle {
    if node is :row(number) { return number }
  }

  panic("every other node of a circle is a row")
}

pub spec fn Kinds.is_direct_kind(self, kind: Spelling, general: Spelling) -> Bool {
  any number in @rows_by_spelling.get(general) else [] { (@rows.get(number) else []).has(kind) }
}

// Whether the name is the term itself, or a kind of it through at most this many rows.
pub spec fn Kinds.is_within(self, name: Spelling, term: Spelling, depth: Int) -> Bool {
  opaque

  decreases max(depth, 0)

  name == term
    or (depth > 0 and any general: Spelling {
      @is_direct_kind(name, general) and @is_within(general, term, depth - 1)
    })
}

pub spec data Depth { rows: Int }

// Whether the name is the term itself, or a kind of it at any depth.
pub spec fn Kinds.stands_for(self, term: Spelling, name: Spelling) -> Bool {
  opaque

  any depth: Depth { @is_within(name, term, depth.rows) }
}

pub spec fn Kinds.any_stands_for(self, terms: [Spelling], name: Spelling) -> Bool {
  any term in terms { @stands_for(term, name) }
}

// Returns the terms and all their kinds, at any depth.
pub fn Kinds.expand(self, terms: [Spelling]) -> Set<Spelling> {
  proved require are_words(terms)
  claim every name in result { is_word(name) }
  claim every name: Spelling { result.has(name) == @any_stands_for(terms, name) }

  var found = Set.of(terms), done: Size = 0
  spec all_names = terms + @rows.flat_map(row => row)
  proof terms_stand_for_themselves(self, terms)
  while done < found.size {
    invariant done <= found.size and every term in terms { found.has(term) }
    invariant every name in found { is_word(name) and @any_stands_for(terms, name) }
    invariant every at in 0..done { @has_kinds_of(found, found.key_at(at)) }
    invariant every name in found { all_names.has(name) }
    decreases all_names.size - done

    proof pigeonhole(found.keys(), name => name, all_names)
    general: Spelling = found.key_at(done)
    proof kinds_are_stood_for(self, terms, general)
    @add_direct_kinds(edit found, general)
    done += 1
  }

  proof closed_set_has_all(self, found, terms)
  found
}

fn Kinds.add_direct_kinds(self, edit found: Set<Spelling>, general: Spelling) {
  claim (old found).keys().is_prefix_of(found.keys())
  claim every name: Spelling {
    found.has(name) == ((old found).has(name) or @is_direct_kind(name, general))
  }

  numbers = @rows_by_spelling.get(general) else return
  for at, number in numbers {
    invariant every name: Spelling {
      found.has(name)
        == ((old found).has(name) or any done in numbers[..at] { @rows[done].has(name) })
    }

    found.extend(@rows[number])
  }
}
