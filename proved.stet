// Rules that span several calls. This file is only here for its proofs, and users can't import it.
import ./screening { Review, Verdict }

// A verdict that's corrected leaves the review just as if it had been right the first time.
pub fn correction_leaves_no_trace(
  review: Review,
  item: Int,
  wrong: Verdict,
  right: Verdict,
) -> ProofOnly<Bool> {
  claim if succeeds { result }

  var corrected = copy review, direct = copy review
  corrected.judge(item, wrong)
  corrected.judge(item, right)
  direct.judge(item, right)
  proof_only(corrected.is_same_as(direct))
}
