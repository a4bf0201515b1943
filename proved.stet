// Rules that span several calls. This file is only here for its proofs, and users can't import it.
import ./screening { Confidence, Review, Target, Verdict, risk_of_round }
import ./shares
import ./streaks { in_batch_order }
import ./verdicts { leaving_out_commutes }

// A verdict that's corrected leaves the review just as if it had been right the first time.
pub fn correction_leaves_no_trace(
  review: Review,
  item: Int,
  wrong: Verdict,
  right: Verdict,
) -> ProofOnly<Bool> {
  claim if succeeds { result }

  var corrected = copy review, direct = copy review
  corrected.judge(item, wrong)
  corrected.judge(item, right)
  direct.judge(item, right)
  proof_only(corrected.is_same_as(direct))
}

// So does one that's corrected after any number of other verdicts.
pub fn late_correction_leaves_no_trace(
  review: Review,
  item: Int,
  wrong: Verdict,
  right: Verdict,
  between: [(Int, Verdict)],
) -> ProofOnly<Bool> {
  claim if succeeds { result }

  var corrected = copy review, direct = copy review
  corrected.judge(item, wrong)
  direct.judge(item, right)
  for (other, verdict) in between {
    invariant corrected.differs_only_on(item, direct)

    corrected.judge(other, verdict)
    direct.judge(other, verdict)
  }

  corrected.judge(item, right)
  direct.judge(item, right)  // One of the verdicts between may have been on this item too.
  proof_only(corrected.is_same_as(direct))
}

// A verdict on an unread item that's withdrawn before the next batch leaves the review just as if
// it had never been given, whatever else was judged in between.
pub fn withdrawal_leaves_no_trace(
  review: Review,
  item: Int,
  slip: Verdict,
  between: [(Int, Verdict)],
) -> ProofOnly<Bool> {
  require review.verdict(item) is none

  claim if succeeds { result }

  var slipped = copy review, direct = copy review
  slipped.judge(item, slip)
  for (other, verdict) in between {
    invariant slipped.is_recent(item) and slipped.only_adds(item, direct)

    proof leaving_out_commutes(slipped.entries(), item, other, verdict)
    slipped.judge(other, verdict)
    if other != item { direct.judge(other, verdict) }
  }

  slipped.withdraw(item)
  proof_only(slipped.is_same_as(direct))
}

// Whatever is judged or withdrawn after a batch of draws, the next call doesn't start a new sample
// by itself. So the ranking always gets a turn first, to follow up what the sample found.
pub fn ranking_comes_between_samples(
  review: Review,
  batch_size: Size,
  between: [(Int, Verdict?)],
  next_batch_size: Size,
) -> ProofOnly<Bool> {
  claim if succeeds { result }

  var before = copy review
  step = before.next(batch_size)
  var after = copy before
  for (item, change) in between {
    if change is some(verdict) { after.judge(item, verdict) } else { after.withdraw(item) }
  }

  _ = after.next(next_batch_size)
  proof_only(step.phase is :ranking or after.sample_count() == before.sample_count())
}

// A reviewer who chooses a forecast's way and target, reads as many draws as it says, and accepts
// as many as it supposed, wherever those come, is told to stop.
pub fn forecast_is_enough(
  review: Review,
  target: Target,
  is_fresh: Bool,
  verdicts: [Verdict],
) -> ProofOnly<Bool> {
  claim if succeeds { result }

  finds = verdicts.count(verdict => verdict is :relevant)
  forecast = review.forecast(target, finds)
  count = if is_fresh { some(forecast.fresh_sample) } else { forecast.carrying_on }
  if count != verdicts.size { return proof_only(true) }

  var before = copy review
  before.set_way(if is_fresh { :fresh_sample } else { :sampling })
  before.set_target(target)
  step = before.next(verdicts.size)
  if step.status.unread == 0 { return proof_only(step.status.advice is :stop) }

  prove step.batch.size == verdicts.size
  prove before.is_forecast_batch(step.batch, finds)
  var after = copy before
  judge_batch(edit after, step.batch, verdicts)
  proof screening.forecast_batch_is_enough(before, after, step.batch, finds)
  proof_only(after.status().advice is :stop)
}

fn judge_batch(edit review: Review, batch: [Int], verdicts: [Verdict]) {
  proved require batch.size == verdicts.size, batch.all_distinct(item => item)
  proved require every item in batch { review.verdict(item) is none }

  claim if succeeds {
    review.has_only_judged(old review, batch, verdicts.count(verdict => verdict is :relevant))
  }

  for at, item in batch {
    invariant review.has_only_judged(
      old review,
      batch[..at],
      verdicts[..at].count(verdict => verdict is :relevant),
    )

    spec before = review
    prove not batch[..at].has(item) and review.verdict(item) is none
    review.judge(item, verdicts[at])
    proof count_same(
      batch[..at],
      each => before.verdict(each) == :relevant,
      each => review.verdict(each) == :relevant,
    )
  }
}

// Two ways of recording the same items count alike, if they only differ in which of the batch's
// items took which place.
pub fn recording_order_is_ignored(batch: [Int], one: [Int], other: [Int]) -> ProofOnly<Bool> {
  require one.size == other.size, every item in batch { one.has(item) == other.has(item) }
  require every at, item in one {
    item == other[at] or (batch.has(item) and batch.has(other[at]))
  }

  claim result

  (ours, theirs) = (in_batch_order(one, batch), in_batch_order(other, batch))
  proof filter_same(batch, item => one.has(item), item => other.has(item))
  proof places_fill_alike(batch, batch.filter(item => one.has(item)), ours, theirs)
  proof_only(ours == theirs)
}

// Two orders are the same if they give a batch the same places, and fill them from the same list.
proof fn places_fill_alike(batch: [Int], in_turn: [Int], one: [Int], other: [Int]) {
  require one.size == other.size
  require every at, item in one {
    item == other[at] or (batch.has(item) and batch.has(other[at]))
  }

  require one.filter(item => batch.has(item)).is_prefix_of(in_turn)
  require other.filter(item => batch.has(item)).is_prefix_of(in_turn)

  claim one == other

  first = one.first() else return
  places_fill_alike(batch, in_turn[Int(batch.has(first))..], one[1..], other[1..])
}

// If `left` relevant items are really unread, the reviewer is only misled if some sample's
// bounds miss that number. With no sample, they're never misled.
pub proof fn only_a_wrong_bound_misleads(review: Review, left: Size) {
  spec status = review.status()
  spec relevant = status.found + left
  spec is_within_upper = left <= status.unread and left <= (status.tightest?.most_left else left)

  claim if is_within_upper { status.share.low.units * relevant <= status.found * 10_000 }
  claim if is_within_upper and status.advice is :stop {
    review.settings.target.units * relevant <= status.found * 10_000
  }

  claim if review.meets_lower_bounds(left) {
    status.found * 10_000 <= status.share.high.units * relevant
  }

  shares.range_allows_for(status.found, review.overall_lower_bound(), review.overall_bound(), left)
}

// A contradiction is flagged just when no number of relevant items left would fit every bound.
pub proof fn contradiction_is_never_hidden(review: Review, left: Size) {
  spec status = review.status()
  spec most_left = min(status.tightest?.most_left else status.unread, status.unread)

  claim if left <= most_left and review.meets_lower_bounds(left) { not status.has_contradiction }
  claim status.has_contradiction or review.meets_lower_bounds(most_left)
}

// The risks of a review's samples add up to no more than the reviewer accepted. The proof allows
// for the worst rounding at each step, which is why it stops at 65,535 samples.
pub fn samples_share_the_risk(confidence: Confidence, rounds: u16) -> ProofOnly<Bool> {
  claim result

  spec accepted = F64(10_000 - confidence.units) / 10_000.0
  spec var spent = 0.0
  for round in 0..Int(rounds) {
    invariant 0.0 <= spent <= accepted - accepted / F64(round + 1) + F64(round + 1) * 1e-14

    spec spent += risk_of_round(confidence, round)
  }

  proof_only(spent <= accepted)
}
