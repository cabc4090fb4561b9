// What a site says about its own spellings and ingredients.

pub data Tables {
  // Each row replaces one character, as a reader sees it, wherever it's written: ("ｶﾞ", "が"), or
  // ("㌘", "グラム"). The replacement is folded in turn. A later row overrides an earlier one.
  characters: List<(Text, Text)> = [],
}

// Each case holds the first half of the row of `characters` that's at fault.
pub type BadTable = not_one_character(Text) | empty_replacement(Text) | endless_replacement(Text)

BadTable is Shown {
  fn text(self) -> Text {
    match self {
      :not_one_character(written) => "\"{written}\" isn't one character"
      :empty_replacement(written) => "\"{written}\" is replaced by nothing"
      :endless_replacement(written) => "replacing \"{written}\" goes round in a circle"
    }
  }
}
