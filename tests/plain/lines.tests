// The search for a line, as a plain scan for each of its terms and their kinds.
import unspaced { KindsRow, Match, Range }
import ../text { commas, gaps, signs }
import ./kinds { PlainKinds }
import ./scan { Scan }

fn sign_of(term: Str) -> Str {
  from term

  if signs.has(term.first_chars(1)) and term.char_count() > 1 { term.first_chars(1) } else { "" }
}

// Each run of the line that has no space or comma.
fn chunks_of(line: Str) -> List<Range> {
  var masked: Text = line
  for separator in gaps + commas {
    masked = masked.replace(separator, " ".repeat(separator.size))
  }

  var chunks = List<Range>(), start: Size = 0
  for chunk in masked.split(' ') {
    if chunk != "" { chunks.push(Range { start, end: start + chunk.size }) }
    start += chunk.size + 1
  }

  chunks
}

// Each term of the line without its sign, and whether it's unwanted.
fn plain_terms(line: Str, scan: Scan) -> List<(Text, Bool)> {
  chunks = chunks_of(line)
  if chunks.size > 1 and scan.is_name(line) { return [(line, false)] }

  var terms = List<(Text, Bool)>(), done: Size = 0, is_unwanted = false
  for at, first in chunks {
    if first.start < done { continue }
    unsigned = first.start + sign_of(line[first.start..first.end]).size

    // A later choice is a longer one.
    var term = Range { start: unsigned, end: first.end }
    for last in chunks[at + 1..] {
      for start in [unsigned, first.start] {
        if scan.is_name(line[start..last.end]) { term = Range { start, end: last.end } }
      }
    }

    if gaps.any(gap => line[done..first.start].contains(gap)) { is_unwanted = false }
    if term.start > first.start { is_unwanted = true }
    terms.push((line[term.start..term.end], is_unwanted))
    done = term.end
  }

  terms
}

pub fn scan_line(scan: Scan, rows: [KindsRow], line: Str) -> List<Match> {
  kinds = PlainKinds.new(scan, rows)
  var wanted = List<List<Match>>(), unwanted = List<Match>()
  for (term, is_unwanted) in plain_terms(line, scan) {
    matches = kinds.with_kinds([term]).flat_map(phrase => scan.search(phrase))
    if is_unwanted { unwanted.extend(matches) } else { wanted.push(matches) }
  }

  var answer = List<Match>()
  for recipe in 0..scan.recipes.size {
    has_all = wanted.all(matches => matches.any(found => found.recipe == recipe))
    if wanted.is_empty() or not has_all or unwanted.any(found => found.recipe == recipe) {
      continue
    }

    ranges =
      wanted.flatten().filter(found => found.recipe == recipe).flat_map(one => one.highlights)
    answer.push(Match { recipe, highlights: joined(ranges) })
  }

  answer
}

// A highlight goes on past each byte that's strictly inside one of the ranges.
fn joined(ranges: [Range]) -> List<Range> {
  starts = ranges.map(range => range.start).filter(at => not is_inside(at, ranges))
  Set.of(starts).keys().sorted().map(start => {
    var end = start + 1
    while is_inside(end, ranges) { end += 1 }
    Range { start, end }
  })
}

fn is_inside(at: Int, ranges: [Range]) -> Bool { ranges.any(range => range.start < at < range.end) }
