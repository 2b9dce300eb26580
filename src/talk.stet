// Runs each line that the player types: which steps are taken, in what order, and when to stop.
import ./dig { Dig, diggers, has_all_that_is_due, has_result }
import ./layers { shows, spell_out }
import ./orders { Order, parse, says_next }
import ./site { Spot }
import ./steps { Job, Step, carry_out, lab_reports }
import ./wording

// This lists the refusals afresh, so that it can check `Refusal.is_already_done`.
spec fn only_repeats_were_refused() -> Bool {
  every carry_out(_, _) failed refusal {
    refusal is :already_drawn(_) | :already_sieved(_) | :already_dated(_) | :already_sent(_)
  }
}

// Each job on this line so far was over before that many shifts had been used.
spec fn jobs_ended_before(shifts: Int) -> Bool {
  every carry_out(then, step) returned _ {
    if step is :work(_, _) { then.shifts_used < shifts }
  }
}

spec fn no_job_was_done() -> Bool {
  every carry_out(_, step) returned _ { step is not :work(_, _) }
}

// If an order names a layer, this is its job, and that layer is on top at this spot.
spec fn keeps_to(order: Order, dig: Dig, job: Job, spot: Spot) -> Bool {
  if order is :work_on_layer(ordered, number) { job == ordered and shows(dig, spot, number) }
}

// Adds to `text` the answer to a step, and the results that it brings. Work that was already done
// is passed over, and any other refusal is a failure.
fn take_step(edit dig: Dig, step: Step, edit text: Text) {
  text += carry_out(edit dig, step) catch refusal {
    if not refusal.is_already_done() { fail refusal }
    text += wording.explain_refusal(refusal)
    return
  }

  text += lab_reports(edit dig)
}

// Whether a line goes on after an order, or stops there, or the whole dig does.
type Outcome = goes_on | halted | finished

// Carries out one order, and adds its answer to `text`. A refusal that halts it also skips
// `later_orders`, which are those after it on its line.
fn obey(edit dig: Dig, order: Order, later_orders: [Order], edit text: Text) -> Outcome {
  // An order that's one step is tried as that step, once, and "finish" takes none.
  claim if order is :step(step) { carry_out(_, step) called and carry_out.calls.size == 1 }
  claim if order == :finish { result == :finished and identical(dig, old dig) }

  // A job on a layer's number never draws, sieves or removes any other layer.
  claim before Dig.draw(now, spot) { keeps_to(order, now, :draw, spot) }
  claim before Dig.sieve(now, spot) { keeps_to(order, now, :sieve, spot) }
  claim before Dig.remove(now, spot) { keeps_to(order, now, :remove, spot) }

  // Nor does it pay for a date, or send anyone home.
  claim if order is :work_on_layer(_, _) { Dig.date never called and Dig.end_day never called }

  // If that layer is uncovered nowhere, it's refused on any day, and costs nothing.
  claim if order is :work_on_layer(_, number)
      and not any spot: Spot { shows(old dig, spot, number) } {
    result == :halted and identical(dig, old dig)
  }

  // Time only moves on, and each job that's done uses some.
  claim dig.shifts_used >= (old dig).shifts_used and dig.money <= (old dig).money
  claim jobs_ended_before(dig.shifts_used + 1)
  claim if order == :step(:next) or dig.shifts_used == (old dig).shifts_used { no_job_was_done() }

  claim if has_all_that_is_due(old dig) { has_all_that_is_due(dig) }

  var untried_steps = 0
  {
    steps: List<Step> = match order {
      :step(step) => [step]
      :work_on_layer(job, number) => spell_out(dig, job, number)
      :finish => return :finished
    }

    for at, step in steps {
      invariant dig.shifts_used >= (old dig).shifts_used and dig.money <= (old dig).money
      invariant jobs_ended_before(dig.shifts_used + 1)
      invariant if order == :step(:next) or dig.shifts_used == (old dig).shifts_used {
        no_job_was_done()
      }

      // A job at one spot leaves the layer uncovered at those that are still to come.
      invariant if order is :work_on_layer(_, number) {
        every later in at..steps.size {
          steps[later] is :work(_, spot) and shows(dig, spot, number)
        }
      }

      untried_steps = steps.size - at - 1
      take_step(edit dig, step, edit text)
    }
  } catch refusal {
    text += wording.explain_refusal(refusal)
    if untried_steps + later_orders.size > 0 { text += wording.rest_was_skipped }
    return :halted
  }

  :goes_on
}

pub data Answer { text: Text, is_finished: Bool = false }

// Carries out a line's orders in turn, until one of them halts it or finishes the dig.
fn obey_all(edit dig: Dig, orders: [Order]) -> Answer {
  var text = "", last_job_ended_day = false
  for at, order in orders {
    invariant jobs_ended_before(dig.shifts_used + 1)
    invariant last_job_ended_day or dig.free_diggers() < 3 or jobs_ended_before(dig.shifts_used)

    // In "dsr b, next", the player means the day that the jobs took, and not the one after it.
    is_next = order == :step(:next)
    if is_next and last_job_ended_day and not dig.is_over() {
      text += wording.day_has_ended
      continue
    }

    shifts_before = dig.shifts_used
    match obey(edit dig, order, orders[at + 1..], edit text) {
      :goes_on => {}
      :halted => break
      :finished => return Answer { text, is_finished: true }
    }

    has_worked = not is_next and dig.shifts_used > shifts_before
    if has_worked { last_job_ended_day = dig.free_diggers() == diggers }
  }

  Answer { text }
}

// Reads a line and carries it out. Unless it finishes the dig, the answer ends with the prompt.
pub fn answer(edit dig: Dig, line: Str) -> Answer {
  claim Dig.truth never called

  // No line loses a record, or wins back time or money, as putting back an earlier dig would.
  claim (old dig).records.drawings.is_prefix_of(dig.records.drawings)
  claim (old dig).records.results.is_prefix_of(dig.records.results)
  claim (old dig).sent.is_prefix_of(dig.sent)
  claim dig.money <= (old dig).money and dig.shifts_used >= (old dig).shifts_used

  // A line with a mistake in it does nothing.
  claim if parse failed _ { identical(dig, old dig) }

  // Nothing follows a job or a dating that was refused, unless that work was already done.
  claim before carry_out(_, _) { only_repeats_were_refused() }
  claim before carry_out(_, _) { not spell_out failed _ }

  // Only the word "next" gives up a day's unused diggers.
  claim before Dig.end_day(_) { says_next(line) }

  // "next" never gives up a whole day that a job on this line has only just brought on. The 3 is
  // written out on purpose, to check `diggers`.
  claim before Dig.end_day(now) {
    if now.free_diggers() == 3 and not now.is_over() { jobs_ended_before(now.shifts_used) }
  }

  // A result is in by the time of the first order or prompt of its day.
  claim if has_all_that_is_due(old dig) { has_all_that_is_due(dig) }
  claim before carry_out(now, _) {
    if has_all_that_is_due(old dig) { has_all_that_is_due(now) }
  }

  orders = parse(line) catch mistake { return Answer { text: wording.reject_line(dig, mistake) } }

  first_day = dig.day()
  var reply = obey_all(edit dig, orders)
  if reply.is_finished { return reply }

  if dig.day() != first_day { reply.text += wording.morning(dig) }
  reply.text += wording.status(dig)
  reply
}

// Ends the dig. Any days that are left go by, which brings every outstanding result.
pub fn closing(edit dig: Dig) -> Text {
  claim every sample in dig.sent { has_result(dig.records, sample) }

  // It loses no sample or record, and costs nothing.
  claim dig.sent == (old dig).sent and dig.money == (old dig).money
  claim dig.records.drawings == (old dig).records.drawings
  claim (old dig).records.results.is_prefix_of(dig.records.results)

  while not dig.is_over() { dig.end_day() }
  lab_reports(edit dig)
}
