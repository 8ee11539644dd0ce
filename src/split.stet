// Splits a job's text into lines and words. No other module knows what a comment is.
import ./keyword { Kind }
import ./line { Line }

// Leaves out blank lines and comments. A line that's left under a commented-out piece is a mistake,
// since it would go to the piece above.
pub fn into_lines(text: Str) -> List<Line> {
  with_line_feeds = text.trim_prefix("\u{feff}").replace("\r\n", "\n").replace("\r", "\n")
  var found = List<Line>(), commented_out_at: Int? = none
  for index, written in with_line_feeds.lines() {
    match take read_line(index + 1, written) {
      :nothing => {}
      :commented_out_piece => commented_out_at = index + 1
      :line(next) => {
        if next.is_indented and commented_out_at is some(number) {
          fail next.mistake("this line is under a piece that's commented out, on line {number}")
        }

        commented_out_at = none
        found.push(next)
      }
    }
  }

  found
}

// What one line of the text holds. A blank line or an ordinary comment holds `nothing`.
type Content = line(Line) | commented_out_piece | nothing

const comment_prefix = ascii_set_where(byte => byte == '#' or byte.is_space())

// A line whose first word begins with # is all comment. Further on, only a # by itself begins one,
// so that a piece can be named "Collar #2".
fn read_line(number: Int, text: Str) -> Content {
  if text.starts_with("#")
      and text.trim_start_chars(comment_prefix).words().first() is some(word)
      and Kind.from_word(word) is not none {
    return :commented_out_piece
  }

  var words = List<Text>()
  for word in text.words() {
    if word == "#" { break }
    words.push(word)
  }

  if words.is_empty() or words[0].starts_with("#") { return :nothing }
  :line(Line.new(number, is_indented: text[0].is_space(), words: words))
}
