// Turns texts into vectors of terms, which is all that the ranking knows about them.
import math
import unicode

// How prominent a term is in one text. Terms are numbered from 0.
pub data Feature { term: u32, strength: F32 }

// Has a vector for each text. A vector's length is 1, unless its text has no terms, so that a long
// text doesn't outweigh a short one.
pub type Vectors { pub readonly rows: List<List<Feature>>, pub readonly term_count: Size }

// A term's strength grows with its count in the text and its rarity in the pile (TF-IDF).
pub fn Vectors.new(texts: [Text]) -> Vectors {
  claim result.rows.size == texts.size

  // A term's number is its position in this map.
  var texts_with_term = Map<Text, Int>()
  var counts = List<List<(u32, Int)>>()
  for text in texts {
    var in_text = Map<u32, Int>()
    each_term(text, term => in_text.increment(u32(texts_with_term.position_or_insert(term, 0))))
    for term, _ in in_text { texts_with_term.value_at(term) += 1 }
    counts.push(in_text.into_list())
  }

  rarities = texts_with_term.map((_, count) => 1.0 + (F64(texts.size) / F64(count)).ln())
  Vectors { rows: counts.map(row => unit_vector(row, rarities)), term_count: rarities.size }
}

fn unit_vector(counts: [(u32, Int)], rarities: [F64]) -> List<Feature> {
  strengths = counts.map(((term, count)) => (1.0 + F64(count).ln()) * rarities[term])
  length = math.dot(strengths, strengths).sqrt()
  List.filled_by(counts.size, i => Feature {
    term: counts[i].0,
    strength: F32(strengths[i] / length),
  })
}

// Visits each run of letters and digits, with its case folded and its ligatures spelled out.
fn each_term(text: Str, visit: fn(Str)) {
  folded = if text.is_ascii() { text.lower_ascii() } else { fold(text) }
  var term = ""
  for c in folded.chars {
    role = role_of(c)
    if role is :whole_term | :separator and not term.is_empty() {
      visit(term)
      term.clear()
    }

    match role {
      :in_term => term.push_char(c)
      :mark => if not term.is_empty() { term.push_char(c) }
      :whole_term => visit("{c}")
      :separator => {}
    }
  }

  if not term.is_empty() { visit(term) }
}

const soft_hyphen = '\u{ad}'
const dot_above = '\u{307}'

// Symbols are blanked first, since normalizing would turn some into letters, such as ™ into TM.
fn fold(text: Str) -> Text {
  var words = "", has_marks = false
  for c in text.chars {
    if unicode.is_letter(c) or is_number(c) {
      words.push_char(c)
    } else if is_mark(c) {
      words.push_char(c)
      has_marks = true
    } else if c != soft_hyphen {
      words.push(' ')
    }
  }

  // A loose mark has to be sorted among its letter's own before case is folded. Taking every letter
  // apart for that is slow, so it's only done if there is one.
  normal = if has_marks { unicode.nfkd(words) } else { unicode.nfkc(words) }

  // Folding can take a letter apart too, as it does ΐ.
  unicode.nfc(with_one_i(unicode.fold_full(normal)))
}

// Turkish pairs I with ı and İ with i, where others pair I with i, so all four have to be one
// letter. By now an İ is an i with a dot among its marks.
fn with_one_i(folded: Str) -> Text {
  var text = "", is_on_i = false
  for c in folded.chars {
    is_on_i = c is 'i' | 'ı' or (is_on_i and is_mark(c))
    if is_on_i and c == dot_above { continue }
    text.push_char(if c == 'ı' { 'i' } else { c })
  }

  text
}

// A mark, such as an accent, belongs to the character before it. So it can't start a term.
type Role = in_term | mark | whole_term | separator

fn role_of(c: Char) -> Role {
  if Int(c) < 128 {
    return if c is 'a'..='z' | '0'..='9' { :in_term } else { :separator }
  }

  if not (unicode.is_letter(c) or unicode.is_digit(c) or is_mark(c)) { return :separator }

  // These scripts have no spaces, so a run would be a whole phrase that no other text shares. The
  // range has the letters, such as ー, that Unicode gives no script because several of them use it.
  if unicode.script(c) is :han | :hiragana | :katakana | :thai | :lao | :khmer | :myanmar
      or c is '\u{3000}'..='\u{30ff}' {
    return :whole_term
  }

  if is_mark(c) { :mark } else { :in_term }
}

fn is_mark(c: Char) -> Bool { unicode.category(c) is :nonspacing_mark | :spacing_mark }

fn is_number(c: Char) -> Bool {
  unicode.category(c) is :decimal_number | :letter_number | :other_number
}
