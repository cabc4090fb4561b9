// What a site says about its own spellings and ingredients.

pub data Tables {
  // Each row replaces one character, as a reader sees it, wherever it's written: ("ｶﾞ", "が"), or
  // ("㌘", "グラム"). The replacement is folded in turn. A later row overrides an earlier one.
  characters: List<(Text, Text)> = [],

  // Each row has the spellings of one word, such as ["焼き", "焼", "やき"]. They count inside the
  // names of ingredients too. A word never hides a hit.
  words: List<List<Text>> = [],

  // Each row has the names of one ingredient, such as ["玉ねぎ", "たまねぎ", "オニオン"]. A search
  // for one finds them all, and a search for anything else drops the hits that lie inside them.
  // They count inside the longer names of other ingredients too.
  ingredients: List<List<Text>> = [],
}

// Each case holds the row that's at fault, or for `characters`, that row's first half.
pub type BadTable =
  | not_one_character(Text)
  | empty_replacement(Text)
  | endless_replacement(Text)
  | empty_spelling(List<Text>)

BadTable is Shown {
  fn text(self) -> Text {
    match self {
      :not_one_character(written) => "\"{written}\" isn't one character"
      :empty_replacement(written) => "\"{written}\" is replaced by nothing"
      :endless_replacement(written) => "replacing \"{written}\" goes round in a circle"
      :empty_spelling(row) => "the row {row} has an empty spelling"
    }
  }
}

// An ingredient and then its kinds, such as ("鶏肉", ["鶏もも肉", "鶏むね肉"]).
pub type KindsRow = (Text, List<Text>)

// These aren't cases of BadTable, since a program that matches on all of those would stop building.
pub type BadKinds = unlisted_name(Text, KindsRow) | kind_of_itself(KindsRow)

BadKinds is Shown {
  fn text(self) -> Text {
    match self {
      :unlisted_name(name, row) => "\"{name}\" in the row {row} isn't a listed ingredient"
      :kind_of_itself(row) => "the row {row} makes an ingredient a kind of itself"
    }
  }
}
