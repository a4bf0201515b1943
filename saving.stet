// Saves a review's progress, since reading thousands of items takes more than one sitting.
part of screening

import json { Json }
import xxh

// `other_pile` means that the texts, or their order, differ from those that were being reviewed.
pub type ResumeError = damaged(Text) | other_pile

ResumeError is Shown {
  fn text(self) -> Text {
    match self {
      :damaged(reason) => "the saved review is damaged: {reason}"
      :other_pile => "the saved review is of another pile"
    }
  }
}

data Saved { pile: Text, settings: Settings, verdicts: Verdicts, freeze: Freeze? }
Saved is Json { is_saved = true }

// The latest freeze came after this many items had been judged. Its draws follow from the seed.
data Freeze { round: Size, judged: Size }

// Returns the review's settings and progress as JSON. The texts aren't included.
pub fn Review.save(self) -> Text {
  freeze =
    @sample.map(sample => Freeze { round: sample.round, judged: @size() - sample.order.size })
  json.encode(Saved { pile: @fingerprint, settings: @settings, verdicts: @verdicts, freeze })
}

// Carries on from what `save` returned, with the same draws. It needs the same texts, in order.
pub fn Review.resume(texts: [Text], saved: Str) -> Review fails ResumeError {
  Saved { pile, settings, verdicts, freeze } = json.decode<Saved>(saved) catch e {
    fail :damaged("{e}")
  }

  var review = Review(texts, settings)
  if review.fingerprint != pile { fail :other_pile }

  judged = verdicts.into_list()
  Freeze { round, judged: before } = freeze else {
    review.replay(judged)
    return review
  }

  // Every round begins with at least one verdict.
  if not (round < before <= judged.size) { fail :damaged("its sample doesn't fit its verdicts") }
  review.replay(judged[..before])
  review.freeze(round)
  review.replay(judged[before..])
  review
}

fn Review.replay(edit self, judged: [(Int, Verdict)]) fails ResumeError {
  for (item, verdict) in judged {
    @judge(item, verdict) catch e { fail :damaged("{e}") }
  }
}

// Verdicts name items by position, so in another pile they would silently go to the wrong ones.
fn fingerprint_of(texts: [Text]) -> Text {
  var hash = xxh.Xxh64.new()
  for text in texts {
    hash.add(u64(text.size).le_bytes())
    hash.add(text)
  }

  hash.digest().hex(16)
}
