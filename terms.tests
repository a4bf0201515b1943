import random

fn terms_of(text: Str) -> Text {
  var terms = List<Text>()
  each_term(text, term => terms.push(term))
  terms.join(" ")
}

test terms_of {
  ""                        => ""
  " -- "                    => ""
  "COVID-19: a Trial."      => "covid 19 a trial"
  "Eﬃcacy of β-blockers"    => "efficacy of β blockers"
  "CAFE\u{301}\u{a0}Straße" => "café strasse"
  "हिन्दी शोध"               => "हिन्दी शोध"
  "mRNA疫苗。trial"         => "mrna 疫 苗 trial"
  "くすりカナ"              => "く す り カ ナ"
  "ยา ຢາ កខ ကခ"             => "ย า ຢ າ ក ខ က ခ"
  "H₂O in phase Ⅲ"          => "h2o in phase iii"
  "عام ٢٠٢٠"                => "عام ٢٠٢٠"
}

// What's next to a word mustn't become part of it.
test terms_of {
  "Tamiflu™ dose"    => "tamiflu dose"
  "✔\u{fe0f}aspirin" => "aspirin"
  "Crohn´s"          => "crohn s"
  "レーザーDNA"      => "レ ー ザ ー dna"
}

test "all but letters, marks, numbers and soft hyphens just separate terms, even when shown as emoji" {
  for code in u32(0)..0x20000 {
    c = Char.of(code) else continue
    if unicode.category(c).label[0] is 'L' | 'M' | 'N' or c == '\u{ad}' { continue }
    expect terms_of("x{c}y{c}\u{fe0f}z") == "x y z"
  }
}

fn expect_a_match_in_every_case(word: Str) {
  terms = terms_of(word)
  for cased in [Text(word), unicode.upper(word), unicode.lower(word)] {
    for encoded in [cased, unicode.nfc(cased), unicode.nfd(cased)] {
      expect terms_of(encoded) == terms
    }
  }
}

test "every character matches its upper and lower case, however it's encoded" {
  for code in u32(0)..0x20000 {
    c = Char.of(code) else continue
    expect_a_match_in_every_case("a{c}b")
  }
}

const awkward_letters = "aIiİıíịįÏjǰßẞﬁĳǅσςΐΰάᾳᾷῒЁйև한が".char_list()
const accents = "\u{300}\u{301}\u{304}\u{307}\u{308}\u{323}\u{328}\u{342}".char_list()

test "a word matches in every case and encoding, with soft hyphens anywhere" (seed: Int) {
  var rng = random.new(seed), word = ""
  for _ in 0..rng.between(1, 6) {
    word.push_char(awkward_letters[rng.below(awkward_letters.size)])
    while rng.chance(0.4) { word.push_char(accents[rng.below(accents.size)]) }
  }

  // An iota subscript is a letter of its own in upper case, so Unicode has it go after the accents.
  ordered = unicode.nfd(word)
  expect terms_of(ordered) == terms_of(word)
  expect_a_match_in_every_case(if ordered.contains("\u{345}") { ordered } else { word })

  var hyphenated = ""
  for c in ordered.chars {
    hyphenated.add(if rng.chance(0.5) { "{c}\u{ad}" } else { "{c}" })
  }

  expect terms_of(hyphenated) == terms_of(word)
}

test "I, i, İ and ı are one letter, and any other accent makes another word" {
  accent = each(accents)
  expect terms_of("{each("I", "i", "İ", "ı")}{accent}") == terms_of("i{accent}")
  for letter in "aeijzαιи".chars {
    is_dotted_i = letter == 'i' and accent == '\u{307}'
    expect (terms_of("i{letter}{accent}") == terms_of("i{letter}")) == is_dotted_i
  }
}

test "no letter of Japanese joins the word after it" {
  for code in u32(0x3000)..0x3100 {
    c = Char.of(code) else continue
    if unicode.is_letter(c) { expect terms_of("{c}dna").ends_with(" dna") }
  }
}

test "a rare term is stronger than a common one, and a repeated one than a single one" {
  vectors = Vectors(["the aspirin", "the", "cat cat dog"])
  expect vectors.term_count == 4
  expect vectors.rows[0][0].term == vectors.rows[1][0].term
  expect vectors.rows[0][1].strength > vectors.rows[0][0].strength
  expect vectors.rows[2][0].strength > vectors.rows[2][1].strength
}

test "a vector has length 1, unless its text has no terms" (texts: List<Text>) {
  vectors = Vectors(texts)
  for item, row in vectors.rows {
    squares = math.sum_of(row, feature => F64(feature.strength).powi(2))
    expected = if terms_of(texts[item]).is_empty() { 0.0 } else { 1.0 }
    expect (squares - expected).abs() < 0.00001
    expect row.all(feature => feature.term < vectors.term_count)
  }
}
