// What the rules say about any text. The plain models, the generators and the tests all go by this.
import unicode

pub const gaps: List<Text> = [" ", "\u{3000}", "\t", "\r", "\n"]
pub const commas: List<Text> = ["、", "､", "，", ","]

pub const signs: List<Text> =
  "-－−ーｰ\u{2010}\u{2011}\u{2012}\u{2013}\u{2014}\u{2015}".char_list().map(char => "{char}")

// Every place between two characters, and the text's two ends.
pub fn edges_of(text: Str) -> List<Size> {
  var edges: List<Size> = [0]
  for character in unicode.graphemes(text) { edges.push(edges[edges.size - 1] + character.size) }
  edges
}
