// Shares out what's free among the work that's due, most urgent first.

import ./demand { Call }
import ./resources { Resources }
import ./rules { Thing }

// Work that's due, but that mustn't be started yet.
pub data Waiting {
  call: Call,
  // How many more of each it would take, once more urgent work has had its share. If the whole
  // kitchen has too few burners to cook the batch, this is just the burners that it lacks.
  lacks: Resources,
}

pub data Plan { calls: List<Call> = [], waiting: List<Waiting> = [] }

// Calls with the same time to spare stay in the order that they're given.
pub fn dispatch(due: [Call], free: Resources, total: Resources) -> Plan {
  claim result.calls.sum(call => call.needs.burners) <= free.burners
  claim result.calls.sum(call => call.needs.pots) <= free.pots
  claim result.calls.sum(call => call.needs.hands) <= free.hands
  claim every call in result.calls { call.burners_to_cook <= total.burners }
  claim rules.is_by_urgency(result.calls)
  claim rules.nobody_cuts_in(result.calls, result.waiting, total)
  claim every thing: Thing {
    every waiting in result.waiting {
      if rules.is_kept_for(waiting, total, thing) {
        rules.leave_enough(result.calls, waiting.call, free, thing)
      }
    }
  }

  claim every thing: Thing {
    rules.lacks_are_real(result.calls, result.waiting, free, total, thing)
  }

  claim rules.is_by_urgency(result.waiting.map(waiting => waiting.call))

  // Nothing that's due is dropped or made up.
  claim result.calls.size + result.waiting.size == due.size
  claim every call in result.calls { due.has(call) }
  claim is_permutation(rules.listed(result.calls, result.waiting), due)

  var plan = Plan {}, left = free
  by_urgency = due.sorted_by(call => call.spare_seconds)
  for at, call in by_urgency {
    invariant is_permutation(rules.listed(plan.calls, plan.waiting), by_urgency[..at])

    // The rest of the work is no more urgent than what has been called.
    invariant every made in plan.calls {
      every later in by_urgency[at..] { made.spare_seconds <= later.spare_seconds }
    }

    // None is left of what waiting work is short of, so no later call can take it.
    invariant every waiting in plan.waiting {
      if rules.fits_in(waiting.call, total) {
        if waiting.lacks.pots > 0 {
          left.pots == 0
        } else {
          (waiting.lacks.burners == 0 or left.burners == 0)
            and (waiting.lacks.hands == 0 or left.hands == 0)
        }
      }
    }

    // What's left is what's free, less the calls and at most what the waiting work wants.
    invariant every thing: Thing {
      untaken = rules.amount(free, thing) - rules.taken(plan.calls, thing)
      untaken - rules.wanted(plan.waiting, total, thing) <= rules.amount(left, thing) <= untaken
    }

    // Waiting work has had either its whole share set aside, or all that there was.
    invariant every thing: Thing {
      every waiting in plan.waiting {
        if rules.is_kept_for(waiting, total, thing) {
          rules.taken(plan.calls, thing)
                + rules.amount(waiting.call.needs, thing)
                + rules.amount(left, thing)
              <= rules.amount(free, thing)
            or (rules.amount(left, thing) == 0
              and rules.no_later_call_takes(plan.calls, waiting.call, thing))
        }
      }
    }

    invariant every thing: Thing {
      rules.lacks_are_real(plan.calls, plan.waiting, free, total, thing)
    }

    invariant every waiting in plan.waiting {
      every later in by_urgency[at..] { waiting.call.spare_seconds <= later.spare_seconds }
    }

    if call.burners_to_cook > total.burners {
      lacks = Resources { burners: call.burners_to_cook - total.burners }
      plan.waiting.push(Waiting { call, lacks })
    } else if left.covers(call.needs) {
      plan.calls.push(call)
      left = left.without(call.needs)
    } else {
      plan.waiting.push(Waiting { call, lacks: call.needs.without(left) })
      left = left.without(kept_for(call.needs, left, total))
    }
  }

  plan
}

// What's kept back for work that has to wait, so that smaller jobs can't starve it.
fn kept_for(needs: Resources, left: Resources, total: Resources) -> Resources {
  // It would wait even in an idle kitchen, so keeping anything would stop the other dishes too.
  if not total.covers(needs) { return Resources {} }

  // A pot only comes free if the batches that have one can get their burners and hands.
  if needs.pots > left.pots { Resources { pots: needs.pots } } else { needs }
}
