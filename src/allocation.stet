// A billing run's decision for one line: which minutes are covered, charged, held or written off.
part proofs/allocation

import time { Date, YearMonth }
import ./ceiling { Cents, Rate, Work, charged_in, cost }
import ./retainer { Term, block_in, covered_in }
import ./split { Minutes, Split }

pub type Days = Int where 0 <= it <= 100_000

// What was agreed with the client for a line.
pub data Agreement {
  rate: Rate,
  ceiling: Cents? = none,
  retainer: List<Term> = [],
  hold_days: Days? = none,  // How old time over the ceiling gets before it's written off.
}

pub data Entry {
  day: Date,
  approved: Minutes,
  invoiced: Split,  // what the invoices so far add up to
}

// Returns each entry as it stands after a run for the work up to `through`.
pub fn allocate(entries: [Entry], agreed: Agreement, through: Date) -> List<Work> {
  require every i in 1..entries.size { entries[i - 1].day <= entries[i].day }

  // Every approved minute is in exactly one part.
  claim result.size == entries.size
  claim every i, each in result {
    each.day == entries[i].day
      and each.split.covered + each.split.charged + each.split.held + each.split.written_off
        == entries[i].approved
  }

  // Unless a correction removed it, covered time stays covered, charged time stays charged or is
  // covered, and written-off time stays written off.
  claim every i, each in result {
    each.split.covered >= min(entries[i].approved, entries[i].invoiced.covered)
  }

  claim every i, each in result {
    each.split.covered + each.split.charged
      >= min(entries[i].approved, entries[i].invoiced.covered + entries[i].invoiced.charged)
  }

  claim every i, each in result {
    each.split.written_off >= min(
      entries[i].approved - entries[i].invoiced.covered - entries[i].invoiced.charged,
      entries[i].invoiced.written_off,
    )
  }

  // The ceiling isn't passed, and time only goes unpaid if the ceiling has no room for a minute.
  claim if agreed.ceiling is some(most) and cost(agreed.rate, invoiced_charge(entries)) <= most {
    cost(agreed.rate, charged_in(result)) <= most
  }

  claim if agreed.ceiling is some(most) and charged_in(result) > invoiced_charge(entries) {
    cost(agreed.rate, charged_in(result)) <= most
  }

  claim every i, each in result {
    if is_left_unpaid(entries[i], each) {
      agreed.ceiling is some(most) and cost(agreed.rate, charged_in(result) + 1) > most
    }
  }

  // While an earlier entry goes unpaid, no later one has any more of its time charged.
  claim every i in 0..result.size {
    every j in i + 1..result.size {
      if is_left_unpaid(entries[i], result[i]) {
        result[j].split.charged
          <= max(entries[j].invoiced.charged - newly_covered(entries[j], result[j]), 0)
      }
    }
  }

  // The retainer is spent first, and never overdrawn.
  claim every i, each in result {
    if each.split.charged > 0 or is_left_unpaid(entries[i], each) {
      covered_in(result, each.day.year_month()) >= block_in(agreed.retainer, each.day.year_month())
    }
  }

  claim every month: YearMonth {
    covered_in(result, month)
      <= max(block_in(agreed.retainer, month), invoiced_cover(entries, month))
  }

  // It covers no more of an entry while it leaves out an earlier one of the same month.
  claim every i in 0..result.size {
    every j in i + 1..result.size {
      if entries[i].day.year_month() == entries[j].day.year_month()
          and (result[i].split.charged > 0 or is_left_unpaid(entries[i], result[i])) {
        newly_covered(entries[j], result[j]) == 0
      }
    }
  }

  // Time is written off once it's too old to hold, and no sooner.
  claim every i, each in result {
    if agreed.hold_days is some(days) and through.day_number() - each.day.day_number() >= days {
      each.split.held == 0
    } else {
      each.split.written_off <= entries[i].invoiced.written_off
    }
  }

  var work = corrected(entries)
  spec at_first = work
  retainer.cover(edit work, agreed.retainer)
  spec once_covered = work
  ceiling.charge(edit work, agreed.ceiling.map(cents => ceiling.affordable(agreed.rate, cents)))
  decided = work.map(each => {
    if is_too_old(each.day, agreed.hold_days, through) { written_off(each) } else { each }
  })

  proof charges_no_more(once_covered, at_first)
  proof charges_no_more(decided, work)
  proof charges_no_more(work, decided)
  proof covers_the_same(work, once_covered)
  proof covers_the_same(decided, work)
  decided
}

fn corrected(entries: [Entry]) -> List<Work> {
  claim charged_in(result) <= invoiced_charge(entries)
  claim every month: YearMonth { covered_in(result, month) <= invoiced_cover(entries, month) }

  entries.map(entry => Work { day: entry.day, split: entry.invoiced.corrected_to(entry.approved) })
}

fn is_too_old(day: Date, hold_days: Days?, through: Date) -> Bool {
  hold_days is some(days) and time.days_between(day, through) >= days
}

fn written_off(work: Work) -> Work {
  split = work.split
  Work { ..work, split: Split { ..split, held: 0, written_off: split.written_off + split.held } }
}

// ## Terms for the claims

pub spec fn invoiced_charge(entries: [Entry]) -> Int {
  entries.sum(entry => entry.invoiced.charged)
}

spec fn invoiced_cover(entries: [Entry], month: YearMonth) -> Int {
  entries.sum(entry => if entry.day.year_month() == month { entry.invoiced.covered } else { 0 })
}

// Whether the run held any of the entry's time, or wrote any off.
spec fn is_left_unpaid(before: Entry, after: Work) -> Bool {
  after.split.held > 0 or after.split.written_off > before.invoiced.written_off
}

spec fn newly_covered(before: Entry, after: Work) -> Int {
  max(after.split.covered - before.invoiced.covered, 0)
}
