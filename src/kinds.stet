// Which ingredients are kinds of which.
import graph
import ./folded { is_word }
import ./folding { Folding }
import ./tables { BadKinds, KindsRow }
import ./vocabulary { Spelling, Vocabulary, are_words }

pub type Kinds {
  rows: List<List<Spelling>> = [],  // The kinds in each row, folded.

  // The numbers of the rows that apply to a term or a kind.
  rows_by_spelling: Map<Spelling, List<Size>> = Map(),
}
  claim every row in @rows { are_words(row) }
  claim every _, numbers in @rows_by_spelling {
    every number in numbers { number < @rows.size }
  }

pub fn Kinds.empty() -> Kinds { Kinds {} }

// `listed` has every spelling of every ingredient.
pub fn Kinds.new(
  rows: [KindsRow],
  listed: Set<Spelling>,
  characters: Folding,
  vocabulary: Vocabulary,
) -> Kinds fails BadKinds {
  proved require every name in listed { is_word(name) }

  var kinds = Kinds {}
  for row in rows {
    general = fold_name(row.0, row, listed, characters)
    kinds.add_row(
      vocabulary.spellings(general),
      row.1.map(name => fold_name(name, row, listed, characters)),
    )
  }

  if kinds.row_in_circle() is some(number) {
    fail :kind_of_itself(
      rows.get(number) else panic("a circle has only the nodes that it was given")
    )
  }

  kinds
}

fn Kinds.add_row(edit self, spellings: [Spelling], take row: List<Spelling>) {
  proved require are_words(row)
  claim @rows.size == old @rows.size + 1

  number = @rows.size
  @rows.push(row)
  for spelling in spellings { @rows_by_spelling.get_or_insert(spelling, []).push(number) }
}

fn fold_name(name: Str, row: KindsRow, listed: Set<Spelling>, characters: Folding) -> Spelling
    fails BadKinds {
  claim if succeeds { listed.has(result) }

  spelling = characters.fold(name).codes
  if not listed.has(spelling) { fail :unlisted_name(name, row) }
  spelling
}

// A row leads to its kinds, and a name to the rows that apply to it.
type Node = row(Size) | name(Spelling)

fn Kinds.row_in_circle(self) -> Size? {
  var nodes = List<Node>(), edges = List<(Node, Node)>()
  for number, row in @rows {
    nodes.push(:row(number))
    for kind in row {
      if @rows_by_spelling.has(kind) { edges.push((:row(number), :name(kind))) }
    }
  }

  for name, numbers in @rows_by_spelling {
    nodes.push(:name(name))
    for number in numbers { edges.push((:name(name), :row(number))) }
  }

  :cycle(circle) = graph.dependency_order(nodes, edges) else return none
  for node in circle {
    if node is :row(number) { return number }
  }

  panic("every other node of a circle is a row")
}

// Returns the terms and all their kinds, at any depth.
pub fn Kinds.expand(self, terms: [Spelling]) -> Set<Spelling> {
  var found = Set.of(terms), done: Size = 0
  while done < found.size {
    if @rows_by_spelling.get(found.key_at(done)) is some(numbers) {
      for number in numbers { found.extend(@rows[number]) }
    }

    done += 1
  }

  found
}
