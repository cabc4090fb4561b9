// All the recipes that have been added. The index doesn't keep their text, but its claims say how
// each of its parts stands for that.
part proofs/corpus

import parallel
import ./batch { Batch }
import ./cells { Cell, cells_of, fit_index, offset_of, recipe_of }
import ./characters { can_cut }
import ./folded { Code, Folded, end_mark, has_no_end_mark, is_between_recipes }
import ./ingredients { Ingredients, name_in_part }
import ./layout { Layout }
import ./pairs { PairIndex, max_positions }
import ./proofs/offsets { later_cells_change_nothing }
import ./spans { Span, are_staggered, end_before, is_covered, tile }

pub type Corpus {
  pub readonly ingredients: Ingredients,
  pub readonly pairs: PairIndex = PairIndex.new(),
  pub readonly layout: Layout = Layout.new(),

  // These recipes are in `layout`, but their pairs and names aren't indexed yet.
  pub readonly waiting: Batch = Batch.new(),

  pub readonly batch_starts: List<u32> = [0],  // The last is that of `waiting`.
  pub readonly count: Size = 0,

  // The recipes as they were written, and then folded, each with its end mark.
  pub readonly recipes: ProofOnly<List<Text>> = proof_only([]),
  pub readonly text: ProofOnly<List<Code>> = proof_only([]),
}
  claim @text == @pairs.text + @waiting.codes and @waiting.start == @pairs.text.size
  claim @count == @recipes.size and are_cells_of(@layout.cells, @text, @recipes)
  claim @ingredients.are_outermost(@layout.names, @pairs.text, 0, @pairs.text.size)
  claim every recipe in @recipes { recipe.size <= Size.max_items() }
  claim are_cuts(@batch_starts, @pairs.text)

// Whether the cells end the same recipes as the text does, and give offsets into their originals.
pub spec fn are_cells_of(cells: [Cell], text: [Code], recipes: [Text]) -> Bool {
  opaque

  claim if result {
    cells.size == text.size and recipes.size == recipe_of(cells, cells.size)
  }

  cells.size == text.size
    and recipes.size == recipe_of(cells, cells.size)
    and every position, cell in cells {
      cell.ends_recipe == (text[position] == end_mark)
        and recipes.get(recipe_of(cells, position)) is some(recipe)
        and can_cut(recipe, offset_of(cells, position))
    }
}

// Whether these cut the text into runs of whole recipes.
pub spec fn are_cuts(cuts: [u32], text: [Code]) -> Bool {
  cuts.size > 0
    and cuts[0] == 0
    and cuts[cuts.size - 1] == text.size
    and (every cut in cuts { is_between_recipes(text, cut) })
    and every j in 0..cuts.size {
      every i in 0..j { cuts[i] < cuts[j] }
    }
}

pub fn Corpus.new(take ingredients: Ingredients) -> Corpus {
  claim result.recipes == [] and result.text == [] and identical(result.ingredients, ingredients)

  Corpus { ingredients }
}

pub fn Corpus.add(edit self, folded: Folded, written: ProofOnly<Text>) {
  proved require folded.is_from(written, written.size)
    and @text.size + folded.codes.size < max_positions
  proved require written.size <= Size.max_items()
  claim @recipes == old @recipes + [written] and @text == old @text + folded.codes + [end_mark]
  claim @layout.cells == old @layout.cells + cells_of(folded.sizes, folded.long_sizes)
  claim identical(@ingredients, old @ingredients)

  proof recipe_has_its_cells(@layout.cells, @text, @recipes, folded, written)
  @layout.add(folded.sizes, folded.long_sizes)
  @waiting.add(folded.codes)
  @count += 1
  @recipes = proof_only(@recipes + [written])
  @text = proof_only(@text + folded.codes + [end_mark])

  if @waiting.is_ready() { @index_waiting() }
}

fn Corpus.index_waiting(edit self) {
  proved require @waiting.codes.size > 0
  claim @recipes == old @recipes and @text == old @text and @layout.cells == old @layout.cells
  claim identical(@ingredients, old @ingredients)

  @pairs.add(@waiting.codes, @waiting.start)
  mark_batch(edit @layout, @waiting, @ingredients, @text)
  @waiting.advance()
  @batch_starts.push(@waiting.start)
}

// Marks the names in a batch that ends the text.
fn mark_batch(
  edit layout: Layout,
  batch: Batch,
  ingredients: Ingredients,
  text: ProofOnly<List<Code>>,
) {
  proved require batch.start <= text.size and text[batch.start..] == batch.codes
  proved require layout.cells.size == text.size and is_between_recipes(text, batch.start)
  proved require ingredients.are_outermost(layout.names, text[..batch.start], 0, batch.start)
  claim ingredients.are_outermost(layout.names, text, 0, text.size)
    and layout.cells == old layout.cells

  runs = batch.runs()
  found = names_in_each(runs, batch, ingredients)
  spec var done = Int(batch.start)
  for at, run in runs {
    invariant done == end_before(runs, at, batch.start) and 0 <= done <= text.size

    // No name crosses from one run to the next, so each run's names just follow the others.
    invariant ingredients.are_outermost(layout.names, text[..done], 0, done)

    proof outermost_names_join(ingredients, layout.names, found[at], text, done, run.end)
    layout.mark_names(found[at])
    spec done = run.end
  }
}

fn names_in_each(runs: [Span], batch: Batch, ingredients: Ingredients) -> List<List<Span>> {
  proved require tile(runs, batch.start, batch.start + batch.codes.size)
  proved require every run in runs { is_between_recipes(batch.codes, run.end - batch.start) }
  claim result.size == runs.size
  claim every at, run in runs {
    codes = batch.codes[run.start - batch.start..run.end - batch.start]
    ingredients.are_outermost(result[at], codes, run.start, codes.size)
  }

  // With `parallel.map`, this proves here but not in a program that imports it (slow/importer.sh).
  parallel.filled_by(runs.size, at => ingredients.find_in(batch.codes_of(runs[at]), runs[at].start))
}
