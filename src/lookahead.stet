// Decides which work is due. If every dish waited until its own last moment, dishes that are
// needed together would queue for the burners, and all but the first would be late.

import ./demand { Call, Job }
import ./menu { Span }

// Returns the calls that have no more than the margin to spare, once their queue is allowed for.
pub fn due_calls(jobs: [Job], burners: u16, margin: Span) -> List<Call> {
  claim every call in result {
    any job in jobs { job.call == call }
  }

  early = head_starts(jobs, burners)
  var calls = List<Call>()
  for at, job in jobs {
    if job.call is some(call) and call.spare_seconds - early[at] <= margin { calls.push(call) }
  }

  calls
}

// Some burners that have no booking before `until`.
type Opening { until: Int, burners: u16 }

// Returns how much earlier than it's needed each job has to be finished. It books the burners
// backward from the future, so that each job has them as late as the jobs after it allow.
fn head_starts(jobs: [Job], burners: u16) -> List<Int> {
  var early = List.filled(jobs.size, 0)
  var openings = Heap<Opening>()
  openings.push(Opening { until: Int.max_value(), burners }, is_later)

  by_start =
    List.filled_by(jobs.size, at => at).sorted_by(at => jobs[at].needed_at - jobs[at].cook_time)
  for at in reverse by_start {
    job = jobs[at]
    if job.burners == 0 or job.burners > burners { continue }  // It's in nobody's way.

    finish_by = min(job.needed_at, take_latest(edit openings, job.burners))
    early[at] = min(job.needed_at - finish_by, job.most_early)
    openings.push(
      Opening { until: job.needed_at - early[at] - job.cook_time, burners: job.burners },
      is_later,
    )
  }

  early
}

// Removes the burners that are free the longest, and returns until when all of them are free.
fn take_latest(edit openings: Heap<Opening>, count: u16) -> Int {
  var wanted = count
  loop {
    opening = openings.pop(is_later) else panic("no job takes more burners than there are")
    if opening.burners > wanted {
      openings.push(Opening { ..opening, burners: opening.burners - wanted }, is_later)
    }

    if opening.burners >= wanted { return opening.until }
    wanted -= opening.burners
  }
}

fn is_later(a: Opening, b: Opening) -> Bool { a.until > b.until }
