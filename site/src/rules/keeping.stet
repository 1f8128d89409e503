// Carries her decisions about one log over to another. pool.stet gathers them from both tabs,
// losses.stet sifts them, and keeping_warnings.stet looks over those that are kept.
import ./decisions { Decided, Decision, is_among }
import ./incident { Incident }
import ./keeping_warnings { Warnings, are_due, warnings_for }
import ./losses {
  Loss, are_kept_choices, are_kept_closings, overruled_losses, sift_choices, sift_closings,
}
import ./pool { Pool }
import ./queue { entries }
import ./verdicts { results_of }

// What becomes of her decisions. The question shows this very value, and keeping them saves it.
pub data Carryover { kept: Decided, lost: List<Loss>, warnings: Warnings }

pub fn Carryover.total(self) -> Int { @kept.count() + @lost.size }

// Each decision that isn't kept is named as lost, and nothing else is.
spec fn is_all_named(pool: Pool, carryover: Carryover) -> Bool {
  every decision: Decision {
    carryover.lost.any(it => it.decision == decision and it.reason is not :overruled)
        == (is_among(pool.decided, decision) and not is_among(carryover.kept, decision))
      and carryover.lost.any(it => it.decision == decision and it.reason is :overruled)
        == is_among(pool.overruled, decision)
  }
}

pub fn carry_over(pool: Pool, newer: Incident) -> Carryover {
  claim are_kept_choices(pool, newer, result.kept.choices)
  claim are_kept_closings(
    newer,
    entries(newer, result.kept.choices),
    results_of(newer, Decided { choices: result.kept.choices }),
    pool.decided.closings,
    result.kept.closings,
  )
  claim is_all_named(pool, result)
  claim result.total() == pool.decided.count() + pool.overruled.count()
  claim are_due(pool.queue_as_seen(), entries(newer, result.kept.choices), result.warnings)

  (choices, lost_choices) = sift_choices(pool, newer)
  (queue, results) = (entries(newer, choices), results_of(newer, Decided { choices }))
  (closings, lost_closings) = sift_closings(newer, queue, results, pool.decided.closings)
  Carryover {
    kept: Decided { choices, closings },
    lost: lost_choices + lost_closings + overruled_losses(pool),
    warnings: warnings_for(pool.queue_as_seen(), queue),
  }
}
