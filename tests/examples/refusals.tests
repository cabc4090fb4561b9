// Which tables are refused, and what the refusal says.
import unspaced { BadKinds, BadTable, Index, KindsRow, Tables }
import ./sites { grocery, grocery_kinds, listing }

test "an empty spelling is refused" {
  expect Index.new(Tables { words: [["卵", ""]] }) fails :empty_spelling(["卵", ""])
}

test "a fault in the characters is named first, then in the words, the ingredients and the kinds" {
  kinds: List<KindsRow> = [("肉", ["牛肉"])]
  var site = listing([["塩", ""]], words: [["卵", ""]])
  site.characters.push(("ab", "c"))
  expect Index.with_kinds(site, kinds) fails BadTable.not_one_character("ab")

  site.characters.pop()
  expect Index.with_kinds(site, kinds) fails BadTable.empty_spelling(["卵", ""])

  site.words.clear()
  expect Index.with_kinds(site, kinds) fails BadTable.empty_spelling(["塩", ""])
}

// This stops building if Tables gains a field, BadTable a case, or Index.new a failure.
test "a program from before kinds can still name all of Tables and BadTable" {
  Tables { characters, words, ingredients } = Tables { words: [[""]] }
  var is_refused = false
  _ = Index.new(Tables { characters, words, ingredients }) catch fault {
    is_refused = match fault {
      :not_one_character(_) | :empty_replacement(_) | :endless_replacement(_) => false
      :empty_spelling(_) => true
    }
  }

  expect is_refused
}

// Returns why the grocery's kinds are refused with this further row, if they are.
fn fault_with(row: KindsRow) -> BadKinds? {
  _ = Index.with_kinds(grocery, grocery_kinds + [row]) catch BadKinds(fault) { return fault }
  none
}

test "a row of kinds may use any spelling of an ingredient, repeat a kind, or have none" {
  expect fault_with(("トリ肉", ["ﾅｽ", "玉葱", "玉子"])) is none
  expect fault_with(("肉", ["鶏もも肉", "鶏もも肉"])) is none
  expect fault_with(("肉", [])) is none
  expect fault_with(("鮭", ["酒"])) is none
}

test "a row of kinds is refused if a name in it isn't an ingredient's" {
  name: Text = each("牛肉", "鶏肉炒め", "鶏", "")
  row: KindsRow = if each(true, false) { ("肉", ["豚肉", name]) } else { (name, []) }
  expect fault_with(row) == :unlisted_name(name, row)
}

test "a word can't be a kind, even if it shares a spelling with an ingredient" {
  site = Tables { words: [["鮭", "さけ"], ["酒", "さけ"]], ingredients: [["魚"], ["鮭"]] }
  expect Index.with_kinds(site, [("魚", ["酒"])]) fails BadKinds.unlisted_name("酒", _)
}

test "a circle of kinds is refused, by a row that's part of it" {
  expect fault_with(("ねぎ", ["葱"])) == :kind_of_itself(("ねぎ", ["葱"]))
  expect fault_with(("料理酒", ["さけ"])) is :kind_of_itself(("料理酒" | "酒", _))
  expect fault_with(("鶏もも肉", ["とり肉"])) is :kind_of_itself(("鶏もも肉" | "鶏肉", _))
}

test "a circle of kinds is refused even if it goes through a gained name" {
  site = listing([["ごま", "胡麻"], ["ごま油"]])
  row: KindsRow = ("ごま油", ["胡麻油"])
  expect Index.with_kinds(site, [row]) fails BadKinds.kind_of_itself(("ごま油", ["胡麻油"]))
}

test "a refused table of kinds says which row is at fault" {
  expect fault_with(("肉", ["牛肉"])).map(fault => "{fault}")
    == `"牛肉" in the row ("肉", ["牛肉"]) isn't a listed ingredient`
  expect fault_with(("ねぎ", ["葱"])).map(fault => "{fault}")
    == `the row ("ねぎ", ["葱"]) makes an ingredient a kind of itself`
}
