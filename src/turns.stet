// Keeps a dish's batches in turn.
//
// Nothing is remembered from one plan to the next. A batch that has been begun is simply planned
// ahead of every new one, and is eaten ahead of any that's ready after it. So a batch that's begun
// too soon takes the place of one that it was meant to follow. Its own place is then empty, and one
// just like it is called again.
//
// A new batch is in turn if both of these hold:
// 1. It isn't due before any batch that's needed ahead of it was due or begun.
// 2. It couldn't be eaten up before a late batch that's ahead of it is ready.
//
// Two things could put it out of turn, and each has its remedy:
// - Its size, since one size may take far longer than the other. sizing.stet asks `can_be_next`,
//   and if a crowd is booked, may choose the other.
// - A head start, which lookahead.stet gives to work that would queue. `keep_turns` corrects those.
//
// Neither holds back work that's within the margin, so that may still be called out of turn.

import ./batch { fresh_amount }
import ./clock { Span, Time }
import ./demand { Job }
import ./menu { Recipe }
import ./service { Service }
import ./supply { Supply }

// What those two rules need to know about the batches that have their places. Where a method takes
// `ahead`, that's the supply from those batches.
pub type Turns {
  // For rule 1: a new batch that had to be begun before this would be due before one that's ahead.
  // It's never before the present, so such a batch may just be late.
  pub readonly next_start: Int,
  // For rule 2: when the last batch that's too late will be ready.
  pub readonly gap_ends: Int,
}

pub fn Turns.new(now: Time) -> Turns { Turns { next_start: now, gap_ends: now } }

// A batch that was begun early counts as having been due then, or it would hold up those behind it.
pub fn Turns.note_begun(edit self, recipe: Recipe, ready_at: Int, ahead: Supply) {
  due_for = min(ahead.lasts_until, ready_at + ahead.service.conditions.margin)
  @note(due_for - recipe.total_duration(), ready_at, ahead)
}

pub fn Turns.note_new(edit self, recipe: Recipe, ready_at: Int, ahead: Supply) {
  @note(ahead.lasts_until - recipe.total_duration(), ready_at, ahead)
}

fn Turns.note(edit self, start_by: Int, ready_at: Int, ahead: Supply) {
  @next_start = max(@next_start, start_by)
  if ready_at > ahead.lasts_until { @gap_ends = ready_at }
}

// Whether a new batch of this recipe would be in time, and in turn by both rules.
pub fn Turns.can_be_next(self, recipe: Recipe, ahead: Supply) -> Bool {
  conditions = ahead.service.conditions
  start_by = ahead.lasts_until - recipe.total_duration()
  due_at = max(start_by - conditions.margin, conditions.now)
  start_by >= @next_start and not @would_overtake(recipe, due_at, ahead.service)
}

// Whether a new batch that's begun then would break rule 2.
pub fn Turns.would_overtake(self, recipe: Recipe, begun_at: Int, service: Service) -> Bool {
  ready_at = begun_at + recipe.total_duration()
  ready_at < @gap_ends
    and ready_at + service.eating_time(fresh_amount(recipe), ready_at) <= @gap_ends
}

// Corrects the jobs' head starts, so that a dish's new batches come due in the order that they're
// needed.
pub fn keep_turns(edit early: [Int], jobs: [Job], margin: Span) {
  proved require early.size == jobs.size
    and every at, job in jobs { 0 <= early[at] <= job.most_early }
  claim every at, job in jobs { 0 <= early[at] <= job.most_early }

  // A batch passes its head start on to the one ahead of it, as far as that will keep.
  for at in reverse 1..jobs.size {
    slack = slack_between(jobs[at - 1], jobs[at], margin) else continue
    early[at - 1] = max(early[at - 1], min(early[at] - slack, jobs[at - 1].most_early))
  }

  // And no head start may put a batch ahead of its turn.
  for at, job in jobs {
    if job.would_overtake {
      early[at] = 0
    } else if at > 0 and slack_between(jobs[at - 1], job, margin) is some(slack) {
      early[at] = if slack < 0 { 0 } else { min(early[at], early[at - 1] + slack) }
    }
  }
}

// Returns how much more of a head start a job may have than the one ahead of it, or none unless
// they're new batches of one dish. If it has less time to spare, it would be listed first, so the
// one ahead has to be due a whole margin sooner.
fn slack_between(ahead: Job, behind: Job, margin: Span) -> Int? {
  (first, second) = (try ahead.call, try behind.call)
  if first.dish != second.dish or first.batch is not none or second.batch is not none {
    return none
  }

  slack = second.spare_seconds - first.spare_seconds
  if slack < 0 { slack - margin } else { slack }
}
