// Why counting the starts and ends of names tells whether one of them covers a hit.
import ../spans { Span, are_staggered, is_inside_longer }

// How many of the names have their first position before this one.
pub spec fn started(names: [Span], position: Int) -> Int {
  opaque

  claim 0 <= result <= names.size

  names.count(name => name.start < position)
}

// How many have their last position before it.
pub spec fn ended(names: [Span], position: Int) -> Int {
  opaque

  claim 0 <= result <= names.size

  names.count(name => name.end <= position)
}

pub proof fn one_more_name(names: [Span], name: Span, position: Int) {
  claim started(names + [name], position) == started(names, position) + Int(name.start < position)
  claim ended(names + [name], position) == ended(names, position) + Int(name.end <= position)
}

// The names that have started come first, and so do those that have ended.
pub proof fn counted_come_first(names: [Span], position: Int) {
  require are_staggered(names)
  claim every i, name in names { (name.start < position) == (i < started(names, position)) }
  claim every i, name in names { (name.end <= position) == (i < ended(names, position)) }

  if names.size > 0 {
    earlier = names[..names.size - 1]
    counted_come_first(earlier, position)
  }
}

pub proof fn counts_step(names: [Span], position: Int) {
  require are_staggered(names)
  claim 0 <= started(names, position + 1) - started(names, position) <= 1
  claim 0 <= ended(names, position + 1) - ended(names, position) <= 1
}

pub proof fn counting_finds_covers(names: [Span], hit: Span) {
  require are_staggered(names)

  spec around = started(names, hit.start) - ended(names, hit.end - 1)
  spec starts_with = started(names, hit.start + 1) > started(names, hit.start)
  spec ends_with = ended(names, hit.end) > ended(names, hit.end - 1)
  claim is_inside_longer(hit, names) == (around + Int(starts_with and not ends_with) > 0)

  counted_come_first(names, hit.end - 1)

  next = ended(names, hit.end - 1)

  // If any name covers the hit, then so does the first that hasn't ended before its last position.
  prove if around + Int(starts_with and not ends_with) > 0 {
    names[next].covers(hit) and names[next] != hit
  }
}

pub proof fn all_are_counted(names: [Span], position: Int) {
  claim if every name in names { name.start < position } { started(names, position) == names.size }
  claim if every name in names { name.end <= position } { ended(names, position) == names.size }
}

pub proof fn names_are_few(names: [Span]) {
  require are_staggered(names)
  claim names.size <= 1 << 32

  prove every i in 0..names.size { names[i].start >= i }
}
