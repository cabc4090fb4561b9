// Makes up a large recipe site: its tables, its recipes and what its visitors search for.
import random { Rng }
import unicode
import unspaced { Tables }

const ingredient_count = 5000
const respelled_word_count = 300

const staples = """
  塩 砂糖 醤油,しょうゆ 油 玉ねぎ,たまねぎ 卵,玉子,タマゴ 酒 みりん ごま油 にんじん,人参 バター ねぎ
  豚肉 肉 鶏もも肉 じゃがいも 牛乳 ニンニク しょうが,生姜 ごま,胡麻 トマト 小麦粉 キャベツ 豆腐 油揚げ
  なす,茄子 チーズ 味噌,みそ 昆布 いか すいか もも,桃 すもも 酢 大根,だいこん パン 米 ベーコン 𩸽,ほっけ
  """

const actions = """
  をみじん切りにします。 を加えて中火で炒めます。 は食べやすい大きさに切っておく。 を入れてよく混ぜる。
  をフライパンで焼き色がつくまで焼く。 をお好みで散らして完成です！ は水気を切ります。 で味をととのえる♪
  を弱火で煮込みます。 は電子レンジで加熱する。 を器に盛り付けます。 を180℃のオーブンで焼きます。
  """

const styles = "炒め 煮 焼き サラダ スープ 丼 和え 揚げ 蒸し パスタ カレー 鍋 グラタン 漬け"
const particles = "の を に が と で は も、 して から たら、 ます。"
const measures = "大さじ# 小さじ# #0g #00g #個 #本 #枚 #00ml 1/#個 少々 適量"
const emoji = "😊 🍳 ✨ ❤\u{fe0f} 👩\u{200d}🍳 👍🏻"

const kana: List<Char> = "いんしうかくたとりきるこつらなまさすてれめみけあちもせおそわろよはえふひほやむゆねぬへがじごどばずだぶぎげびぐぼざでべぜぞぱぷぽぴぺ".char_list()

// Items that are drawn by Zipf's law: the nth is drawn about 1/n as often as the first.
type Popular<T: Owned> { items: List<T> }

fn Popular.draw(self, edit rng: Rng) -> read T {
  rank = 0.5 * F64(2 * @items.size + 1).pow(rng.float()) - 0.5
  @items[rank.to_int_clamped(0, @items.size - 1)]
}

fn listed(words: Str) -> Popular<Text> { Popular { items: words.words().map(word => "{word}") } }

pub type Site {
  kanji: Popular<Char>,
  syllables: Popular<Char> = Popular { items: kana },
  half_width: Map<Char, Text> = half_width_forms(),
  words: Popular<List<Text>> = Popular { items: [] },
  ingredients: Popular<List<Text>> = Popular { items: [] },
  dishes: Popular<Text> = Popular { items: [] },
  actions: Popular<Text> = listed(actions),
  particles: Popular<Text> = listed(particles),
  measures: Popular<Text> = listed(measures),
  emoji: Popular<Text> = listed(emoji),
}

fn half_width_forms() -> Map<Char, Text> {
  var forms = Map<Char, Text>()
  for code in Int('ｦ')..=Int('ﾝ') {
    for mark in ["", "ﾞ", "ﾟ"] {
      form = "{char_at(code)}{mark}"
      if unicode.nfkc(form).char_list() is [full] { forms[full] = form }
    }
  }

  forms
}

fn char_at(code: Int) -> Char {
  Char.of(u32(code)) else panic("none of these is a surrogate")
}

pub fn Site.new(edit rng: Rng) -> Site {
  var kanji = List.filled_by(2000, n => char_at(0x4e00 + 10 * n + rng.below(10)))
  rng.shuffle(edit kanji)

  var site = Site { kanji: Popular { items: kanji } }
  site.invent_words(edit rng)
  site.invent_ingredients(edit rng)

  ways = listed(styles)
  site.dishes.items = List.filled_by(20_000, _ => {
    side = if rng.chance(0.5) { "と{site.ingredient(edit rng)}" } else { "" }
    "{site.ingredient(edit rng)}{side}の{ways.draw(edit rng)}"
  })

  site
}

fn Site.hiragana(self, edit rng: Rng, size: Int) -> Text {
  List.filled_by(size, _ => "{@syllables.draw(edit rng)}").join("")
}

fn katakana(edit rng: Rng, size: Int) -> Text {
  List.filled_by(size, _ => "{char_at(Int(kana[rng.below(kana.size)]) + 0x60)}").join("")
}

fn Site.compound(self, edit rng: Rng, size: Int) -> Text {
  List
    .filled_by(size, _ => {
      "{if rng.chance(0.5) { @kanji.draw(edit rng) } else { @kanji.items[rng.below(2000)] }}"
    })
    .join("")
}

fn Site.new_word(self, edit rng: Rng) -> Text {
  match rng.below(5) {
    0 => @hiragana(edit rng, rng.between(3, 4))
    1 => katakana(edit rng, rng.between(3, 5))
    2 => @compound(edit rng, 1) + @hiragana(edit rng, rng.between(1, 2))
    else => @compound(edit rng, 2)
  }
}

fn Site.invent_words(edit self, edit rng: Rng) {
  var rows = List.filled_by(30_000, _ => [@new_word(edit rng)].list())
  for n in 2..respelled_word_count {
    for _ in 0..rng.between(1, 2) { rows[5 * n].push(@new_word(edit rng)) }
  }

  rows[21] = ["焼き", "やき"]
  rows[201] = ["ねぎ", "葱"]
  @words.items = rows
}

// Over half of the names are an earlier one with something before or after it.
fn Site.invent_ingredients(edit self, edit rng: Rng) {
  var rows = staples.words().map(row => row.split(',').map(name => "{name}"))
  while rows.size < ingredient_count {
    extra = if rng.chance(0.5) { @compound(edit rng, 1) } else { @new_word(edit rng) }
    shorter = rows[rng.below(min(rows.size, 400))][0]
    name = match rng.below(10) {
      0 => extra + ["ねぎ", "油", "肉"][rng.below(3)]
      1..=4 => extra + shorter
      5 => shorter + extra
      else => @new_word(edit rng)
    }

    rows.push([name].list() + List.filled_by(rng.below(3), _ => @new_word(edit rng)))
  }

  @ingredients.items = rows
}

pub fn Site.tables(self) -> Tables {
  Tables {
    characters: unspaced.common_characters(),
    words: @words.items.filter(row => row.size > 1),
    ingredients: @ingredients.items,
  }
}

// The first spelling in a row is the usual one.
fn spelling(edit rng: Rng, row: [Text]) -> Str {
  row[if rng.chance(0.5) { 0 } else { rng.below(row.size) }]
}

pub fn Site.ingredient(self, edit rng: Rng) -> Text {
  spelling(edit rng, @ingredients.draw(edit rng))
}

// Returns a title, a list of ingredients with amounts, and steps, in 150 to 600 characters.
pub fn Site.recipe(self, edit rng: Rng) -> Text {
  size = rng.between(150, 600)
  names = List.filled_by(3 + size / 60, _ => @ingredient(edit rng))
  var text = "{@dishes.draw(edit rng)}\n材料（{rng.between(1, 4)}人分）\n"
  zero = if rng.chance(0.25) { '０' } else { '0' }
  for name in names {
    digit = char_at(Int(zero) + rng.between(1, 5))
    text.add("{name} {@measures.draw(edit rng).replace("#", "{digit}")}\n")
  }

  var step = 1
  while text.char_count() < size {
    text.add("{step}. ")
    for _ in 0..rng.between(2, 7) {
      text.add(spelling(edit rng, @words.draw(edit rng)))
      text.add(@particles.draw(edit rng))
    }

    text.add("{names[rng.below(names.size)]}{@actions.draw(edit rng)}")
    if rng.chance(0.02) { text.add(@emoji.draw(edit rng)) }
    text.add("\n")
    step += 1
  }

  if rng.chance(0.05) {
    text = text.char_list().map(char => "{@half_width.get(char) else "{char}"}").join("")
  }

  text.first_chars(size)
}

pub type Kind = ingredient | phrase | character | absent

pub fn Site.query(self, edit rng: Rng) -> (Kind, Text) {
  match rng.below(100) {
    0..=69 => (:ingredient, @ingredient(edit rng))
    70..=79 => (:phrase, "{@dishes.draw(edit rng).first_chars(15)}")
    80..=84 => (:phrase, "{@actions.draw(edit rng)["を".size..].first_chars(rng.between(4, 15))}")
    85..=94 => {
      chars = @ingredient(edit rng).char_list()
      (:character, "{chars[rng.below(chars.size)]}")
    }
    else => (:absent, @ingredient(edit rng) + katakana(edit rng, 5))
  }
}
