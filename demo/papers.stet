// Makes up a pile of abstracts, and knows which of them are relevant.
import random

pub data Papers { texts: List<Text>, is_relevant: List<Bool> }

const topics = 200
const words_per_topic = 60
const common_words = 50_000
const words_per_paper = 200

// A paper is about two topics, though most of its words could be in any paper. One in a hundred is
// relevant, and those are about topic 0, apart from a few that are about topic 1. Some irrelevant
// papers touch on both as well.
pub fn make_up(count: Size, seed: Int) -> Papers {
  var rng = random.new(seed), papers = Papers { texts: [], is_relevant: [] }
  for _ in 0..count {
    is_relevant = rng.chance(0.01)
    main_topic = if is_relevant { Int(rng.chance(0.1)) } else { rng.between(2, topics - 1) }
    papers.texts.push(abstract(edit rng, main_topic, rng.below(topics)))
    papers.is_relevant.push(is_relevant)
  }

  papers
}

fn abstract(edit rng: random.Rng, main_topic: Int, side_topic: Int) -> Text {
  var text = ""
  for _ in 0..words_per_paper {
    match rng.below(100) {
      0..=3 => text.add("t{main_topic}x{word(edit rng, words_per_topic)} ")
      4..=5 => text.add("t{side_topic}x{word(edit rng, words_per_topic)} ")
      else => text.add("w{word(edit rng, common_words)} ")
    }
  }

  text
}

// Picks a word by Zipf's law, so that a few are common and most are rare.
fn word(edit rng: random.Rng, vocabulary: Int) -> Int {
  F64(vocabulary).pow(rng.float()).to_int() else panic("it's no more than the vocabulary")
}
