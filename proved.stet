// Rules that span several calls. This file is only here for its proofs, and users can't import it.
import ./screening { Confidence, Review, Verdict, risk_of_round }

// A verdict that's corrected leaves the review just as if it had been right the first time.
pub fn correction_leaves_no_trace(
  review: Review,
  item: Int,
  wrong: Verdict,
  right: Verdict,
) -> ProofOnly<Bool> {
  claim if succeeds { result }

  var corrected = copy review, direct = copy review
  corrected.judge(item, wrong)
  corrected.judge(item, right)
  direct.judge(item, right)
  proof_only(corrected.is_same_as(direct))
}

// The risks of a review's samples add up to no more than the reviewer accepted. The proof allows
// for the worst rounding at each step, which is why it stops at 65,535 samples.
pub fn samples_share_the_risk(confidence: Confidence, rounds: u16) -> ProofOnly<Bool> {
  claim result

  spec accepted = F64(10_000 - confidence.units) / 10_000.0
  spec var spent = 0.0
  for round in 0..Int(rounds) {
    invariant 0.0 <= spent <= accepted - accepted / F64(round + 1) + F64(round + 1) * 1e-14

    spec spent += risk_of_round(confidence, round)
  }

  proof_only(spent <= accepted)
}
