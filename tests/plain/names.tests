// Writes out a text's spellings and an ingredient's names plainly. All of it has been folded.

// Every way to write the text, taking the longest listed word first. There can be billions, so
// those with an ending that isn't `worth_trying` are left out.
pub fn spellings_of(text: Str, rows: [List<Text>], worth_trying: fn(Str) -> Bool) -> List<Text> {
  if text.is_empty() { return [""] }
  listed = rows.flatten().filter(word => text.starts_with(word))
  head: Text = listed.max_by(word => word.size) else text.first_chars(1)
  heads = Set.of(rows.filter(row => row.has(head)).flatten() + [head])
  tails = spellings_of(text[head.size..], rows, worth_trying).filter(tail => worth_trying(tail))
  heads.keys().flat_map(first => tails.map(tail => first + tail))
}

// An ingredient's names in all their spellings, but for a name that's a vaguer form of another.
fn names_of(row: [Text], words: [List<Text>]) -> List<Text> {
  respelled = row.map(name => spellings_of(name, words, _ => true))
  var names = row.list()
  for at, own in respelled {
    is_vaguer = respelled.any(other => {
      other.has(row[at]) and other.all(one => own.has(one)) and own.any(one => not other.has(one))
    })

    if not is_vaguer { names.extend(own) }
  }

  names
}

// Each spelling that's in just one row of the table, with each other spelling in that row.
fn swaps_in(row: [Text], rows: [List<Text>]) -> List<(Text, Text)> {
  spellings = Set.of(row).keys()
  spellings.filter(one => rows.count(other => other.has(one)) == 1).flat_map(one => {
    spellings.filter(other => other != one).map(other => (one, other))
  })
}

// Every way to write the text with any of these swaps, or none.
fn swapped(text: Str, swaps: [(Text, Text)]) -> List<Text> {
  if text.is_empty() { return [""] }
  first: Text = text.first_chars(1)
  ways = swaps.filter(swap => text.starts_with(swap.0)) + [(first, first)]
  ways.flat_map(way => swapped(text[way.0.size..], swaps).map(tail => way.1 + tail))
}

// All the names of each ingredient.
pub fn all_names(ingredients: [List<Text>], words: [List<Text>]) -> List<List<Text>> {
  respelled = ingredients.map(row => names_of(row, words))
  taken = Set.of(respelled.flatten())
  by_words = words.flat_map(row => swaps_in(row, words))

  var names = respelled
  for at, row in ingredients {
    others = ingredients[..at] + ingredients[at + 1..]
    by_names = others.flat_map(other => swaps_in(other, ingredients))
    for name in row {
      swaps = by_words + by_names.filter(swap => swap.0.size < name.size)
      names[at].extend(swapped(name, swaps).filter(gained => not taken.has(gained)))
    }
  }

  names
}
