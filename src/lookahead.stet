// Decides which work is due. If every dish waited until its own last moment, dishes that are
// needed together would queue for the burners, and all but the first would be late.

import ./demand { Call, Job }
import ./menu { Span }

// Returns the calls that have no more than the margin to spare, once their queue is allowed for.
pub fn due_calls(jobs: [Job], burners: u16, margin: Span) -> List<Call> {
  claim every call in result {
    any job in jobs { job.call == call }
  }

  early = head_starts(jobs, burners)
  var calls = List<Call>()
  for at, job in jobs {
    if job.call is some(call) and call.spare_seconds - early[at] <= margin { calls.push(call) }
  }

  calls
}

// Returns how much earlier than it's needed each job has to be finished. It books the burners
// backward from the future, so that each job has them as late as the jobs after it allow.
fn head_starts(jobs: [Job], burners: u16) -> List<Int> {
  var early = List.filled(jobs.size, 0)
  var free_until = Heap<Int>()
  for _ in 0..burners { free_until.push(Int.max_value(), is_later) }

  by_start =
    List.filled_by(jobs.size, at => at).sorted_by(at => jobs[at].needed_at - jobs[at].cook_time)
  for at in reverse by_start {
    job = jobs[at]
    if job.burners > burners { continue }  // It can't be cooked, so it's in nobody's way.

    var finish_by = job.needed_at
    for _ in 0..job.burners {
      finish_by = min(finish_by, free_until.pop(is_later) else panic("each burner is put back"))
    }

    early[at] = min(job.needed_at - finish_by, job.most_early)
    for _ in 0..job.burners {
      free_until.push(job.needed_at - early[at] - job.cook_time, is_later)
    }
  }

  early
}

fn is_later(a: Int, b: Int) -> Bool { a > b }
