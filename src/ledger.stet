// What a tally has counted, trial by trial. A ledger exists only in proofs.
import ./evidence { Evidence }
import ./outcome { Outcome, is_worst_of }
import ./tally { Grade, Limits, Tally, stays_under }

pub spec type Ending = sketched(Grade) | rolled(Outcome)

// `number` is that of the trial's wave train.
pub spec data Entry { number: Int, ending: Ending, evidence: Evidence }

pub spec fn Entry.grade(self, limits: Limits) -> Grade {
  match @ending {
    :sketched(grade) => grade
    :rolled(:failed) => :failing
    :rolled(outcome) => if stays_under(outcome, limits) { :calm } else { :rough }
  }
}

pub spec fn times_counted(ledger: [Entry], number: Int) -> Int {
  ledger.count(entry => entry.number == number)
}

pub spec fn outcomes(ledger: [Entry]) -> List<Outcome> {
  last = ledger.last() else return []
  earlier = outcomes(ledger[..ledger.size - 1])
  if last.ending is :rolled(outcome) { earlier + [outcome] } else { earlier }
}

// The tally counts each entry once, by its grade, and has the worst peaks of those that were
// rolled.
pub spec fn sums_up(tally: Tally, ledger: [Entry], limits: Limits) -> Bool {
  opaque

  tally.trials == ledger.size
    and tally.failures == ledger.count(entry => entry.grade(limits) == :failing)
    and tally.over_limits == ledger.count(entry => entry.grade(limits) == :rough)
    and (tally.grade() == :calm) == (every entry in ledger { entry.grade(limits) == :calm })
    and if tally.peaks is some(worst) { is_worst_of(worst, outcomes(ledger)) } else { true }
}

pub proof fn sums_up_sketched(
  before: Tally,
  after: Tally,
  ledger: [Entry],
  entry: Entry,
  limits: Limits,
) {
  require sums_up(before, ledger, limits),
    entry.ending is :sketched(grade) and after.has_one_more(grade, before)
  require after.peaks is none or identical(after.peaks, before.peaks)

  claim sums_up(after, ledger + [entry], limits)
}

pub proof fn sums_up_rolled(
  before: Tally,
  after: Tally,
  ledger: [Entry],
  entry: Entry,
  outcome: Outcome,
  limits: Limits,
) {
  require sums_up(before, ledger, limits)
  require identical(entry.ending, :rolled(outcome)), after.has_one_more(entry.grade(limits), before)
  require if after.peaks is some(worst) { is_worst_of(worst, outcomes(ledger) + [outcome]) }

  claim sums_up(after, ledger + [entry], limits)
}

// A ledger that has each number below `count` once, and no other, has that many entries.
pub proof fn size_of_complete(ledger: [Entry], count: Size) {
  require every entry in ledger { 0 <= entry.number < count }
  require every number in 0..count { times_counted(ledger, number) == 1 }

  claim ledger.size == count

  prove every end in 0..count + 1 { ledger.count(entry => entry.number < end) == end } by {
    one_more_number(ledger, end)
  }
}

proof fn one_more_number(ledger: [Entry], end: Int) {
  claim ledger.count(entry => entry.number < end)
    == ledger.count(entry => entry.number < end - 1) + times_counted(ledger, end - 1)
}
