// One bandwidth test, from the time that it's queued until it has a result. Other modules can't
// write its fields.
import server/store
import ./names { Label, Link, Name, Site }
import ./rejection { Rejection }
import ./reports { Fault, Report }

pub type TestId = distinct Int  // These count from 1, and aren't used again.
pub type Seconds = Int where 1 <= it <= 86_400
pub type Tries = Int where 1 <= it <= 9

// A test's part in a series. It has its own limit of tries, since it can outlive the series.
pub data Round { series: Name, due: Int, tries: Tries }

// What an engineer asked for. The label lets them repeat a request without queueing it twice.
pub data Order {
  label: Label,
  sender: Site,
  receiver: Site,
  seconds: Seconds,
  round: Round? = none,
} where sender != receiver

// A slot includes its start, and not its end.
pub data Slot { start: Moment, end: Moment } where start < end

// Once a slot has ended, a report that's too long is taken, and makes its run inconsistent.
fn Slot.is_too_early_for(self, report: Report, now: Moment) -> Bool {
  now < @start or (now < @end and report.ms > (now - @start).ms() + 1_000)
}

// One attempt at a test. It keeps the links that it was given, even if the route is replaced.
pub data Run { slot: Slot, links: List<Link>, sent: Report? = none, received: Report? = none }

pub data Outcome { slot: Slot, links: List<Link>, sent: Report, received: Report }

// The queue is in order of `since`, which `State.back_of_queue` chooses. An abandoned test keeps
// its last run, with the reports that came.
pub type Stage = waiting(since: Moment) | running(Run) | complete(Outcome) | abandoned(Run)

// A finished test is a result, which only awaits an archive.
pub fn Stage.is_finished(self) -> Bool { self is :complete(_) | :abandoned(_) }

pub fn Stage.word(self) -> Str {
  match self {
    :waiting(_) => "waiting"
    :running(_) => "running"
    :complete(_) => "complete"
    :abandoned(_) => "abandoned"
  }
}

pub type Test {
  pub readonly order: Order,
  pub readonly stage: Stage,
  pub readonly attempt: Int = 0,  // the number of the latest attempt, counting from 1
  pub readonly last_fault: Fault? = none,
}
  // A complete test has a report from each of its sites, and both are from the same attempt.
  claim if @stage is :complete(outcome) {
    is_from(outcome.sent, @order.sender, @attempt)
      and is_from(outcome.received, @order.receiver, @attempt)
  }
  // No report is carried over from one attempt to the next.
  claim if @stage is :running(run) | :abandoned(run) and run.sent is some(sent) {
    is_from(sent, @order.sender, @attempt)
  }
  claim if @stage is :running(run) | :abandoned(run) and run.received is some(received) {
    is_from(received, @order.receiver, @attempt)
  }
  // A round never gets more slots than its tries, and is never abandoned sooner. No other test is
  // abandoned.
  claim if @order.round is some(round) {
    @attempt <= round.tries and if @stage is :waiting(_) { @attempt < round.tries }
  }
  claim if @stage is :abandoned(_) { @order.round?.tries == @attempt and @last_fault is not none }

fn is_from(report: Report, site: Site, attempt: Int) -> Bool {
  report.site == site and report.attempt == attempt
}

pub Test is store.Row

pub fn Test.new(order: Order, back: Moment) -> Test { Test { order, stage: :waiting(back) } }

pub fn Test.start(edit self, slot: Slot, links: [Link]) {
  require @stage is :waiting(_)

  @attempt += 1
  @stage = :running(Run { slot, links: copy links })
}

// Returns the report that one of the two sites has made on the latest attempt.
pub fn Test.report_of(self, site: Site) -> Report? {
  is_sender = site == @order.sender
  match @stage {
    :waiting(_) => none
    :running(run) | :abandoned(run) => if is_sender { run.sent } else { run.received }
    :complete(outcome) => if is_sender { outcome.sent } else { outcome.received }
  }
}

// Checks that this site has a part in this attempt, and that the attempt hasn't ended in a fault.
fn Test.check_attempt(self, site: Site, attempt: Int) {
  if site != @order.sender and site != @order.receiver { fail Rejection.foreign }
  if attempt != @attempt or @stage is :waiting(_) | :abandoned(_) { fail Rejection.stale }
}

// Takes one end's report. The second one completes the test, or ends the run in a fault.
// Repeating a report changes nothing.
pub fn Test.add_report(edit self, report: Report, now: Moment, back: Moment) {
  claim if fails or old @stage is not :running(_) { self == old self }
  claim @order == old @order and @attempt == old @attempt

  claim succeeds == ((old self).awaits(report, now) or (old self).has_report(report))
  claim if (old self).awaits(report, now) {
    @has_taken(report, old self, back)
  } else {
    self == old self
  }

  // A report of over a second more than has passed is never stored, unless no other could agree
  // with it. So it can't become part of a result.
  claim if self != old self
      and old @stage is :running(run)
      and run.slot.end - run.slot.start == Duration.from_seconds(@order.seconds)
      and 1_000 * report.ms > now.micros() - run.slot.start.micros() + 1_000_000 {
    every other: Report {
      not reports.agree(report, other, @order.seconds)
        and not reports.agree(other, report, @order.seconds)
    }
  }

  @check_attempt(report.site, report.attempt)
  if @report_of(report.site) is some(earlier) {
    if earlier != report { fail Rejection.conflict }
    return
  }

  :running(run) = @stage else panic("only a run can lack a report")
  if run.slot.is_too_early_for(report, now) { fail Rejection.early }
  @stage = :running(
    if report.site == @order.sender {
      Run { ..run, sent: report }
    } else {
      Run { ..run, received: report }
    }
  )
  @reconcile(back)
}

// This is one of the two sites' first report on the current run, which has started. Until that
// ends, it's of at most a second more than has passed.
pub spec fn Test.awaits(self, report: Report, now: Moment) -> Bool {
  @stage is :running(run)
    and run.slot.start <= now
    and (run.slot.end <= now or 1_000 * report.ms <= (now - run.slot.start).micros() + 1_000_000)
    and report.attempt == @attempt
    and ((report.site == @order.sender and run.sent is none)
      or (report.site == @order.receiver and run.received is none))
}

pub spec fn Test.has_report(self, report: Report) -> Bool {
  match @stage {
    :waiting(_) | :abandoned(_) => false
    :running(run) => run.sent == report or run.received == report
    :complete(outcome) => outcome.sent == report or outcome.received == report
  }
}

// This is what `earlier` has to become, once it has a report that it awaited.
pub spec fn Test.has_taken(self, report: Report, earlier: Test, back: Moment) -> Bool {
  @order == earlier.order
    and @attempt == earlier.attempt
    and earlier.stage is :running(run)
    and if report.site == @order.sender {
      @follows_from(run, report, run.received, back)
    } else {
      @follows_from(run, run.sent, report, back)
    }
}

// What a run has to come to, given the reports that are in.
spec fn Test.follows_from(self, run: Run, sent: Report?, received: Report?, back: Moment) -> Bool {
  if sent is some(s) and received is some(r) {
    if reports.agree(s, r, @order.seconds) {
      @stage == :complete(Outcome { slot: run.slot, links: run.links, sent: s, received: r })
    } else {
      @stage == @stage_after_fault(Run { ..run, sent, received }, back)
        and @last_fault == reports.inconsistency(s, r, @order.seconds)
    }
  } else {
    @stage == :running(Run { ..run, sent, received })
  }
}

fn Test.reconcile(edit self, back: Moment) {
  :running(run) = @stage else return
  sent = run.sent else return
  received = run.received else return
  match reports.inconsistency(sent, received, @order.seconds) {
    some(fault) => @end_in_fault(fault, back)
    none => @stage = :complete(Outcome { slot: run.slot, links: run.links, sent, received })
  }
}

// One end couldn't run this attempt, so there's no point in waiting for reports.
pub fn Test.fail_attempt(edit self, site: Site, attempt: Int, back: Moment) {
  claim succeeds == (old self).is_being_run_by(site, attempt)
  claim if succeeds { @has_ended_in_fault(old self, :failed, back) } else { self == old self }

  @check_attempt(site, attempt)
  if @stage is :complete(_) { fail Rejection.complete }
  @end_in_fault(:failed, back)
}

pub spec fn Test.is_being_run_by(self, site: Site, attempt: Int) -> Bool {
  @stage is :running(_)
    and attempt == @attempt
    and (site == @order.sender or site == @order.receiver)
}

// A run with a fault is requeued, unless it was a round's last try.
spec fn Test.stage_after_fault(self, run: Run, back: Moment) -> Stage {
  if @order.round is some(round) and round.tries <= @attempt {
    :abandoned(run)
  } else {
    :waiting(back)
  }
}

pub spec fn Test.has_ended_in_fault(self, earlier: Test, fault: Fault, back: Moment) -> Bool {
  @order == earlier.order
    and @attempt == earlier.attempt
    and earlier.stage is :running(run)
    and @stage == @stage_after_fault(run, back)
    and @last_fault == fault
}

// Returns whether the test is still missing a report on a slot that had ended by `cutoff`.
pub fn Test.is_overdue(self, cutoff: Moment) -> Bool {
  @stage is :running(run) and run.slot.end <= cutoff
}

pub fn Test.time_out(edit self, back: Moment) {
  require @stage is :running(_)

  @end_in_fault(:unreported, back)
}

// Sends the test to the `back` of the queue, or abandons it if it has no tries left.
fn Test.end_in_fault(edit self, fault: Fault, back: Moment) {
  :running(run) = @stage else panic("only a run can have a fault")
  is_last_try = @order.round is some(round) and @attempt >= round.tries
  @stage = if is_last_try { :abandoned(run) } else { :waiting(back) }
  @last_fault = fault
}
