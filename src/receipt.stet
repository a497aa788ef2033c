// The reply to an upload, which tells a sensor what became of each frame.

must only panic explicitly

import json { Json }
import ./decoder { Outcome, Rejection, reading_count }

// `frame` counts the batch's frames from 0.
pub data RejectedFrame { frame: Int, reason: Rejection }
pub data Receipt is Json { frames: Int, readings: Int, rejected: List<RejectedFrame> }

pub fn Receipt.of(outcomes: [Outcome], stored: Int) -> Receipt {
  proved require stored == reading_count(outcomes)
  claim is_receipt_for(result, outcomes)

  var rejected = List<RejectedFrame>()
  for frame, outcome in outcomes {
    if outcome is :rejected(reason) { rejected.push(RejectedFrame { frame, reason }) }
  }

  Receipt { frames: outcomes.size, readings: stored, rejected }
}

pub spec fn is_receipt_for(receipt: Receipt, outcomes: [Outcome]) -> Bool {
  receipt.frames == outcomes.size
    and receipt.readings == reading_count(outcomes)
    and are_rejections_of(receipt.rejected, outcomes)
}

// A sensor sends the listed frames again, so one that's left out would be lost, and one that's
// listed wrongly or twice would be stored twice.
spec fn are_rejections_of(listed: [RejectedFrame], outcomes: [Outcome]) -> Bool {
  every entry in listed {
    0 <= entry.frame < outcomes.size
      and outcomes[entry.frame] is :rejected(reason)
      and reason == entry.reason
  }
    and every at, outcome in outcomes {
      if outcome is :rejected(_) {
        any entry in listed { entry.frame == at }
      }
    }
    and every at in 1..listed.size { listed[at - 1].frame < listed[at].frame }
}
