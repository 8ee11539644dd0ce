// The words that can start a line of a job.
//
// To add a keyword, give it a row here. The compiler then points to each match that has to name it.

// A setting may stand at the margin. The other columns say which pieces may have the line indented
// under them. A mistake's message lists keywords in this order.
pub table Keyword | is_setting: Bool | is_for_scrolls: Bool | is_for_collars: Bool {
  units           | true             | false                | false
  spiral          | false            | true                 | false
  straight        | false            | true                 | false
  fit             | false            | true                 | false
  around          | false            | false                | true
  gap             | false            | false                | true
  count           | false            | true                 | true
  bar             | true             | true                 | true
  neutral         | true             | true                 | true
  waste           | true             | true                 | true
  taper           | false            | true                 | true
}

// A kind of piece. If its ends are alike, a lone taper is for both.
pub table Kind | word: Str  | has_like_ends: Bool {
  scroll       | "scroll"   | false
  c_scroll     | "c-scroll" | true
  s_scroll     | "s-scroll" | true
  collar       | "collar"   | true
}

pub fn Kind.from_word(word: Str) -> Kind? { Kind.all.first_where(kind => kind.word == word) }

// No piece takes a line that has no keyword.
pub fn Kind.takes(self, keyword: Keyword?) -> Bool {
  known = keyword else return false
  match self {
    :scroll | :c_scroll | :s_scroll => known.is_for_scrolls
    :collar => known.is_for_collars
  }
}

// Lists some of the keywords, for a message.
pub fn names_where(is_wanted: fn(Keyword) -> Bool) -> Text {
  Keyword.all.filter(is_wanted).map(keyword => keyword.name).join(", ")
}
