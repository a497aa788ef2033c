// The reply to an upload, which tells a sensor what became of each frame.

must only panic explicitly

import json { Json }
import ./decoder { Outcome, Rejection, held_count, reading_count }

// `frame` counts the batch's frames from 0.
pub data RejectedFrame { frame: Int, reason: Rejection }

// `held` is none only in a receipt from before frames were held, which a retry gets as it was.
pub data Receipt is Json {
  frames: Int,
  readings: Int,
  held: Int? = none,
  rejected: List<RejectedFrame>,
}

pub fn Receipt.of(outcomes: [Outcome], stored: Int, held: Int) -> Receipt {
  proved require stored == reading_count(outcomes) and held == held_count(outcomes)
  claim is_receipt_for(result, outcomes)

  var rejected = List<RejectedFrame>()
  for frame, outcome in outcomes {
    if outcome is :rejected(reason) { rejected.push(RejectedFrame { frame, reason }) }
  }

  Receipt { frames: outcomes.size, readings: stored, held, rejected }
}

pub spec fn is_receipt_for(receipt: Receipt, outcomes: [Outcome]) -> Bool {
  receipt.frames == outcomes.size
    and receipt.readings == reading_count(outcomes)
    and receipt.held is some(held)
    and held == held_count(outcomes)
    and are_rejections_of(receipt.rejected, outcomes)
}

// A sensor sends the listed frames again, so one that's left out would be lost, and one that's
// listed wrongly or twice would be stored twice.
spec fn are_rejections_of(listed: [RejectedFrame], outcomes: [Outcome]) -> Bool {
  every entry in listed {
    0 <= entry.frame < outcomes.size
      and outcomes[entry.frame] is :rejected(reason)
      and reason == entry.reason
  }
    and every at, outcome in outcomes {
      if outcome is :rejected(_) {
        any entry in listed { entry.frame == at }
      }
    }
    and every at in 1..listed.size { listed[at - 1].frame < listed[at].frame }
}
