// Reads a table of kinds plainly.
import unspaced { BadKinds, KindsRow }
import ./names { spellings_of }
import ./scan { Scan }

// A site's table of kinds, with the spellings of each row's first name.
pub data PlainKinds { scan: read Scan, rows: List<KindsRow>, spellings: List<List<Text>> }

pub fn PlainKinds.new(scan: Scan, rows: [KindsRow]) -> PlainKinds {
  from scan

  listed = scan.words + scan.ingredients
  spellings = rows.map(row => spellings_of(scan.fold(row.0), listed, _ => true))
  PlainKinds { scan, rows, spellings }
}

fn PlainKinds.applies(self, row: Int, name: Str) -> Bool { @spellings[row].has(@scan.fold(name)) }

pub fn PlainKinds.with_kinds(self, names: [Text]) -> List<Text> {
  var all = Set.of(names)
  for _ in @rows {
    for number, row in @rows {
      if all.any(name => @applies(number, name)) { all.extend(row.1) }
    }
  }

  all.keys()
}

// Returns each fault that the table could be refused for.
pub fn PlainKinds.faults(self) -> List<BadKinds> {
  var faults = List<BadKinds>()
  for number, row in @rows {
    for name in row.1 + [row.0] {
      if not @scan.is_name(name) { faults.push(:unlisted_name(name, row)) }
    }

    if @with_kinds(row.1).any(kind => @applies(number, kind)) { faults.push(:kind_of_itself(row)) }
  }

  faults
}
