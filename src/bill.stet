// What one line adds to an invoice: the difference between a run's decision and all that the
// earlier invoices said. That's how a correction is carried forward without touching them.
import json { Json }
import sql { Row }
import time { Date }
import ./allocation { Agreement, Entry, invoiced_charge }
import ./ceiling { Work, charged_in, cost }
import ./split { Split }

// How many minutes each part gains. It's negative for a part that loses some.
pub data Change is Json, Row {
  covered: Int = 0,
  charged: Int = 0,
  held: Int = 0,
  written_off: Int = 0,
}

pub fn Change.total(self) -> Int { @covered + @charged + @held + @written_off }

pub fn sum(changes: [Change]) -> Change {
  Change {
    covered: changes.sum(change => change.covered),
    charged: changes.sum(change => change.charged),
    held: changes.sum(change => change.held),
    written_off: changes.sum(change => change.written_off),
  }
}

pub data Bill {
  changes: List<Change>,  // one for each entry
  cents: Int,             // negative for a credit
  still_held: Int,        // minutes, on the whole line
}

pub fn of_line(entries: [Entry], agreed: Agreement, through: Date) -> Bill {
  // With the earlier invoices it adds up to just what `allocate` decides, so all of that function's
  // claims hold of what's billed.
  spec decision = allocation.allocate(entries, agreed, through)
  claim every i, change in result.changes {
    leads_to(entries[i].invoiced, change, decision[i].split)
  }

  claim result.still_held
    == entries.sum(entry => entry.invoiced.held) + result.changes.sum(change => change.held)

  // Together with the earlier invoices, it accounts for each approved minute once.
  claim result.changes.size == entries.size
  claim every i, change in result.changes { accounts_for(entries[i], change) }

  // What was billed before plus this bill is the price of all the charged time, within the ceiling.
  spec billed_before = cost(agreed.rate, invoiced_charge(entries))
  claim billed_before + result.cents
    == cost(agreed.rate, invoiced_charge(entries) + result.changes.sum(change => change.charged))
  claim if agreed.ceiling is some(most) and billed_before <= most {
    billed_before + result.cents <= most
  }

  // The firm doesn't go unpaid for time that the client has agreed to pay for.
  claim if result.still_held > 0 or any change in result.changes { change.written_off > 0 } {
    agreed.ceiling is some(most)
      and cost(
        agreed.rate,
        invoiced_charge(entries) + result.changes.sum(change => change.charged) + 1,
      ) > most
  }

  // Unless an entry's time was cut, the client loses none that was covered or forgiven, and
  // is only credited for time that's now covered.
  claim every i, change in result.changes {
    if entries[i].approved >= entries[i].invoiced.total() {
      change.covered >= 0 and change.written_off >= 0 and change.covered + change.charged >= 0
    }
  }

  decided = allocation.allocate(entries, agreed, through)
  changes = List.filled_by(entries.size, at => difference(entries[at].invoiced, decided[at].split))
  before = entries.sum(entry => Int(entry.invoiced.charged))
  after = decided.sum(each => Int(each.split.charged))
  Bill {
    changes,
    cents: ceiling.price(agreed.rate, after) - ceiling.price(agreed.rate, before),
    still_held: decided.sum(each => Int(each.split.held)),
  }
}

fn difference(before: Split, after: Split) -> Change {
  Change {
    covered: after.covered - before.covered,
    charged: after.charged - before.charged,
    held: after.held - before.held,
    written_off: after.written_off - before.written_off,
  }
}

// Why an entry is on an invoice.
pub type Kind =
  | work        // It's on no earlier invoice.
  | held_over   // Time that was held is now covered, charged or written off.
  | adjustment  // It was corrected, or a retainer now covers time that was charged.

pub Kind is Json, Row

pub fn kind_of(change: Change, was_invoiced: Bool) -> Kind {
  if not was_invoiced { return :work }
  if change.total() != 0 or change.charged < 0 { :adjustment } else { :held_over }
}

spec fn leads_to(before: Split, change: Change, after: Split) -> Bool {
  before.covered + change.covered == after.covered
    and before.charged + change.charged == after.charged
    and before.held + change.held == after.held
    and before.written_off + change.written_off == after.written_off
}

spec fn accounts_for(entry: Entry, change: Change) -> Bool {
  covered = entry.invoiced.covered + change.covered
  charged = entry.invoiced.charged + change.charged
  held = entry.invoiced.held + change.held
  written_off = entry.invoiced.written_off + change.written_off
  covered >= 0
    and charged >= 0
    and held >= 0
    and written_off >= 0
    and covered + charged + held + written_off == entry.approved
}
