// Decides which work is due. If every dish waited until its own last moment, dishes that are
// needed together would queue for burners or hands, and all but the first would be late. So some
// work gets a head start, which is then corrected to keep each dish's batches in turn (see
// turns.stet).

import ./batch { BatchId }
import ./clock { Span }
import ./demand { Call, Job, times_planned }
import ./menu { Step }
import ./resources { Resources }
import ./turns { keep_turns }
import ./workload { Work }

// Returns the calls that have no more than the margin to spare, once their queue is allowed for.
pub fn due_calls(jobs: [Job], total: Resources, free_pots: u16, margin: Span) -> List<Call> {
  proved require every job in jobs { job.most_early >= 0 }
  claim every work: Work {
    workload.is_rightly_listed(work, result, times_planned(work, jobs), margin)
  }

  claim every call in result {
    any job in jobs {
      job.call == call and call.spare_seconds <= margin + job.most_early
    }
  }

  claim every named: BatchId {
    result.count(call => call.batch == named)
      <= jobs.count(job => job.call is some(call) and call.batch == named)
  }

  early = head_starts(jobs, total, free_pots, margin)
  var calls = List<Call>()
  for at, job in jobs {
    invariant every named: BatchId {
      calls.count(call => call.batch == named)
        <= jobs[..at].count(each => each.call is some(call) and call.batch == named)
    }

    if job.call is some(call) and call.spare_seconds - early[at] <= margin { calls.push(call) }
  }

  calls
}

// Returns how much earlier than its own last moment each job's next step has to begin. It books the
// burners and hands backward from the future, so that each step has them as late as the steps after
// it allow.
fn head_starts(jobs: [Job], total: Resources, free_pots: u16, margin: Span) -> List<Int> {
  proved require every job in jobs { job.most_early >= 0 }
  claim result.size == jobs.size and every at, job in jobs { 0 <= result[at] <= job.most_early }

  var early = List.filled(jobs.size, 0)
  var burners = Bookings(total.burners), hands = Bookings(total.hands)

  // Preparing has no deadline until its batch's cooking has been booked.
  var preparing = Heap<Unbooked>()
  var cooking = List.filled_by(jobs.size, at => Unbooked {
    job: at,
    step: :cook,
    start_by: jobs[at].needed_at - jobs[at].recipe.duration(:cook),
  })

  cooking.sort_by_int(step => step.start_by)

  while pop_latest(edit cooking, edit preparing) is some(next) {
    job = jobs[next.job]
    needs = job.recipe.needs(next.step)
    if not total.covers(needs) { continue }  // It's in nobody's way.

    free_until = min(burners.take_latest(needs.burners), hands.take_latest(needs.hands))
    finish_by = next.start_by + job.recipe.duration(next.step)
    sooner = min(finish_by - min(finish_by, free_until), job.most_early - early[next.job])
    early[next.job] += sooner

    start = next.start_by - sooner
    burners.open_until(start, needs.burners)
    hands.open_until(start, needs.hands)
    if next.step is :cook and job.needs_preparing {
      start_by = start - job.recipe.duration(:prepare)
      preparing.push(Unbooked { job: next.job, step: :prepare, start_by }, starts_later)
    }
  }

  keep_turns(edit early, jobs, margin)
  for at in without_pots(jobs, total, free_pots) { early[at] = 0 }
  early
}

// Returns the positions of the new batches that have no pot, once the more urgent ones have theirs.
// Starting one of those early would take a pot from work that isn't due yet, but is needed sooner.
fn without_pots(jobs: [Job], total: Resources, free_pots: u16) -> List<Size> {
  var queue = List<(Int, Size)>()
  for at, job in jobs {
    if job.call is some(call) and call.batch is none and call.fits_in(total) {
      queue.push((call.spare_seconds, at))
    }
  }

  queue.sort_by_int(((spare_seconds, _)) => spare_seconds)
  queue[min(free_pots, queue.size)..].map(((_, at)) => at)
}

// A step of the job at this position.
type Unbooked { job: Size, step: Step, start_by: Int }

// Removes the step that starts last. `sorted` has its latest at the end.
fn pop_latest(edit sorted: List<Unbooked>, edit heap: Heap<Unbooked>) -> Unbooked? {
  is_in_heap =
    heap.peek() is some(top) and not (sorted.last() is some(last) and starts_later(last, top))
  if is_in_heap { heap.pop(starts_later) } else { sorted.pop() }
}

fn starts_later(a: Unbooked, b: Unbooked) -> Bool { (a.start_by, a.job) > (b.start_by, b.job) }

// Until when each of the kitchen's burners, or each of its hands, has no booking.
type Bookings { openings: Heap<Opening> = Heap() }
type Opening { until: Int, count: u16 }

fn Bookings.new(count: u16) -> Bookings {
  var bookings = Bookings {}
  bookings.open_until(Int.max_value(), count)
  bookings
}

fn Bookings.open_until(edit self, until: Int, count: u16) {
  if count > 0 { @openings.push(Opening { until, count }, is_later) }
}

// Removes those that are free the longest, and returns until when all of them are free.
fn Bookings.take_latest(edit self, count: u16) -> Int {
  var wanted = count, until = Int.max_value()
  while wanted > 0 {
    opening = @openings.pop(is_later) else panic("no step takes more than the kitchen has")
    taken = min(wanted, opening.count)
    @open_until(opening.until, opening.count - taken)
    wanted -= taken
    until = opening.until
  }

  until
}

fn is_later(a: Opening, b: Opening) -> Bool { a.until > b.until }
