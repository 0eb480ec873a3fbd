// Shares out what's free among the work that's due, most urgent first.

import ./demand { Call }
import ./resources { Resources }

// Work that's due, but that mustn't be started yet.
pub data Waiting {
  call: Call,
  // How many more of each it would take, once more urgent work has had its share.
  lacks: Resources,
}

pub data Plan { calls: List<Call> = [], waiting: List<Waiting> = [] }

// Calls with the same time to spare stay in the order that they're given.
pub fn dispatch(due: [Call], free: Resources, total: Resources) -> Plan {
  claim result.calls.sum(call => call.needs.burners) <= free.burners
  claim result.calls.sum(call => call.needs.pots) <= free.pots
  claim result.calls.sum(call => call.needs.hands) <= free.hands

  var plan = Plan {}, left = free
  for call in due.sorted_by(call => call.spare_seconds) {
    if left.covers(call.needs) {
      plan.calls.push(call)
      left = left.without(call.needs)
    } else {
      plan.waiting.push(Waiting { call, lacks: call.needs.without(left) })
      left = left.without(kept_for(call.needs, left, total))
    }
  }

  plan
}

// What's kept back for work that has to wait, so that smaller jobs can't starve it.
fn kept_for(needs: Resources, left: Resources, total: Resources) -> Resources {
  // It would wait even in an idle kitchen, so keeping anything would stop the other dishes too.
  if not total.covers(needs) { return Resources {} }

  // A pot only comes free if the batches that have one can get their burners and hands.
  if needs.pots > left.pots { Resources { pots: needs.pots } } else { needs }
}
