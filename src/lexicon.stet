// Reads a site's tables, apart from its kinds.
//
// An ingredient's names come in three steps. Its `listed` ones are those that the site gave, once
// they're folded. They're `respelled` by the table of words, and then it gains more by swaps.
import ./folded { is_word }
import ./folding { Folding }
import ./swaps { SwapFinder, swapped }
import ./tables { BadTable, Tables }
import ./vocabulary { Spelling, Vocabulary, are_words }

pub data Lexicon {
  folding: Folding,
  names: List<List<Spelling>>,  // All the names of each ingredient, after the three steps.
  vocabulary: Vocabulary,       // The words and those names, which a query is read by.
}

pub spec fn Lexicon.names_are_words(self) -> Bool {
  every row in @names { are_words(row) }
}

pub fn Lexicon.new(site: Tables) -> Lexicon fails BadTable {
  claim if succeeds { result.names_are_words() }

  folding = Folding.new(site.characters)
  words = Vocabulary.new(fold_rows(site.words, folding))
  listed = Vocabulary.new(fold_rows(site.ingredients, folding))
  names = with_gained_names(listed.rows.map(row => respell(row, words)), listed, words)
  vocabulary = Vocabulary.new(words.rows + names)
  Lexicon { folding, names, vocabulary }
}

fn fold_rows(rows: [List<Text>], characters: Folding) -> List<List<Spelling>> {
  claim if succeeds {
    every row in result { are_words(row) }
  }

  var folded_rows = List<List<Spelling>>()
  for row in rows {
    var spellings = Set<Spelling>()
    for spelling in row {
      if spelling.is_empty() { fail BadTable.empty_spelling(row) }
      spellings.add(characters.fold(spelling).codes)
    }

    folded_rows.push(spellings.keys())
  }

  folded_rows
}

// Returns the spellings of one ingredient's listed names. さけ spells both 鮭 and 酒, so in a row
// that has 鮭 too, it stands only for itself.
fn respell(listed: [Spelling], words: Vocabulary) -> List<Spelling> {
  proved require are_words(listed)
  claim are_words(result) and every name in listed { result.has(name) }

  var spellings_by_name = Map<Spelling, Set<Spelling>>()
  for name in listed {
    invariant every _, spellings in spellings_by_name {
      every spelling in spellings { is_word(spelling) }
    }

    spellings_by_name[name] = Set.of(words.spellings(name))
  }

  var all = Set.of(listed)
  for name, spellings in spellings_by_name {
    invariant (every kept in all { is_word(kept) }) and every given in listed { all.has(given) }

    has_clearer_name = spellings.any(other => {
      fewer = spellings_by_name.get(other) else return false
      fewer.size < spellings.size and fewer.has(name) and spellings.has_all(fewer)
    })

    if not has_clearer_name { all.add_all(spellings) }
  }

  all.keys()
}

// Returns each ingredient's respelled names, and those that it gains by swapping parts of its
// listed ones, as ごま油 gains 胡麻油 from the row [ごま, 胡麻].
fn with_gained_names(
  respelled: [List<Spelling>],
  listed: Vocabulary,
  words: Vocabulary,
) -> List<List<Spelling>> {
  proved require respelled.size == listed.rows.size and every row in respelled { are_words(row) }
  claim result.size == respelled.size and every row in result { are_words(row) }

  // No ingredient loses a name, or gains one that another has.
  claim every own, row in result { only_gains(row, respelled[own], respelled) }

  taken = Set.of(respelled.flatten())
  by_words = SwapFinder.new(words)
  by_names = SwapFinder.new(listed)

  var rows = List<List<Spelling>>()
  for own, names in listed.rows {
    invariant rows.size == own and every done, row in rows {
      are_words(row) and only_gains(row, respelled[done], respelled)
    }

    var row = Set.of(respelled[own])
    for name in names {
      invariant every kept in respelled[own] { row.has(kept) }
      invariant every kept in row {
        is_word(kept) and (respelled[own].has(kept) or not taken.has(kept))
      }

      of_others = by_names.swaps_in(name).filter(swap => swap.row != own)
      swaps = (by_words.swaps_in(name) + of_others).sorted_by(swap => swap.start)
      row.extend(swapped(name, swaps).filter(gained => not taken.has(gained)))
    }

    rows.push(row.keys())
  }

  rows
}

spec fn only_gains(row: [Spelling], earlier: [Spelling], respelled: [List<Spelling>]) -> Bool {
  (every name in earlier { row.has(name) }) and every name in row {
    earlier.has(name) or not any other in respelled { other.has(name) }
  }
}
