// Compares how the server bills time with the model in src/model.tests. This covers what the proofs
// don't: which entries and terms a run loads, and what's saved and shown.
import random
import server/scenarios { Reply }
import ../main { with_server }
import ../model { Label, LineModel, Sheet }
import ./helpers/calls {
  LineBody, Project, Term, add_project, correct, items_of, partner, review, set_ceiling, set_hold,
  set_retainer,
}
import ./helpers/replies { awaiting_in, is_refused, list_at, parts, tally, totals_in }
import ./helpers/setups { days }

with main

// One client, with the model of each of its lines, by id.
data Books {
  project: Project,
  lines: Map<Int, LineModel> = Map(),
  invoiced: Set<Int> = Set(),  // entries
  through: Int = 0,
  invoices: List<Reply> = [],
}

fn parts_of(sheet: Sheet) -> List<Int> { Label.all.map(label => sheet.count(label)) }

fn corrected(take sheet: Sheet) -> Sheet {
  sheet.follow_correction()
  sheet
}

fn Books.add_line(edit self, rate: Int, ceiling: Int?, block: Int?) {
  retainer = block.map(minutes => Term { from_month: "2027-01", minutes })
  id = @project.add_line(LineBody { rate_cents: rate, ceiling_cents: ceiling, retainer })
  @lines[id] = LineModel { rate, ceiling, terms: [block, none] }
}

// Changes one of a line's timesheets or terms, on the server and in the model.
fn change_line(project: Project, id: Int, edit line: LineModel, edit rng: random.Rng) {
  (day, minutes) = (rng.below(days.size), rng.below(20))
  match rng.below(10) {
    0..=1 => _ =
      line.log(Sheet { id: project.work(id, days[day], minutes + 1), day, approved: minutes + 1 })
    2 => {
      entry = project.ann.log(id, days[day], minutes + 1).int_at("id")
      expect tally(project.approve_all(project.lead.api, "2027-12-31"))[..2] == [1, minutes + 1]
      _ = line.log(Sheet { id: entry, day, approved: minutes + 1 })
    }
    3..=6 => if not line.sheets.is_empty() {
      edit sheet = line.sheets[rng.below(line.sheets.size)]
      version = correct(project.ann.api, sheet.id, minutes).int_at("version")
      verdict = ["approve", "approve", "reject", "leave"][rng.below(4)]
      sheet.awaiting = if verdict == "leave" { some(minutes) } else { none }
      if verdict == "leave" { return }
      expect review(project.lead.api, sheet.id, verdict, version).status() == 200
      if verdict == "approve" { sheet.approved = minutes }
    }
    7 => {
      cents = max(line.cost() + (minutes - 5) * line.rate / 100, 0)
      expect set_ceiling(id, cents).status() == if cents < line.cost() { 409 } else { 200 }
      if cents >= line.cost() { line.ceiling = cents }
    }
    8 => {
      var changed = copy line
      month = rng.below(2)
      changed.terms[month] = minutes
      if minutes == 0 and month == 0 { changed.terms[1] = none }
      is_enough = [0, 1].all(each => changed.covered(each) <= changed.block(each))
      expect set_retainer(id, "2027-0{month + 1}", minutes).status()
        == if is_enough { 200 } else { 409 }
      if is_enough { line = changed }
    }
    else => {
      line.hold_days = if minutes < 10 { some(day) } else { none }
      expect set_hold(id, line.hold_days).status() == 200
    }
  }
}

// Expects the preview to list the corrections that stop a run, and approves them one by one.
fn Books.clear_way_for_run(edit self, through: Int) {
  var ids = List<Int>()
  for _, line in @lines {
    for sheet in line.sheets {
      if sheet.stops_run(through) { ids.push(sheet.id) }
    }
  }

  expect awaiting_in(@project.preview(days[through])) == ids.sorted()
  for _, edit line in @lines {
    for edit sheet in line.sheets {
      if not sheet.stops_run(through) { continue }
      expect is_refused(@project.bill(days[through]), 409, "correction_pending")
      version = partner().get("/entries/{sheet.id}").int_at("version")
      expect review(partner(), sheet.id, "approve", version).status() == 200
      sheet.approved = sheet.awaiting.take() else panic("it stops a run")
    }
  }
}

// Runs billing on the server and in the model, and expects the same invoice.
fn Books.bill(edit self, through: Int) {
  if through < @through {
    expect is_refused(@project.bill(days[through]), 409, "through_too_early")
    return
  }

  @clear_way_for_run(through)
  invoice = @project.bill(days[through])
  var items = List<Text>(), subtotals = List<(Int, Int, Int)>()
  for id, edit line in @lines {
    before = copy line
    line.run(through)
    if line.sheets.map(parts_of) == before.sheets.map(parts_of) { continue }
    subtotals.push((id, line.cost() - before.cost(), line.sheets.sum(sheet => sheet.count(:held))))
    for at, sheet in line.sheets {
      was = before.sheets[at]
      change = Label.all.map(label => sheet.count(label) - was.count(label))
      if change == [0, 0, 0, 0] { continue }
      is_adjusted =
        sheet.labels.size != was.labels.size or sheet.count(:charged) < was.count(:charged)
      kind = if not @invoiced.has(sheet.id) {
        "work"
      } else if is_adjusted {
        "adjustment"
      } else {
        "held_over"
      }

      items.push("{sheet.id} {kind} {change}")
      @invoiced.add(sheet.id)
    }
  }

  if items.is_empty() {
    expect is_refused(invoice, 409, "nothing_to_bill")
    return
  }

  expect items_of(invoice) == items and invoice.int_at("number") == @invoices.size + 1
  expect invoice.int_at("total_cents") == subtotals.sum(subtotal => subtotal.1)
  expect subtotals == list_at(invoice, "lines").map(line => {
    (line.int_at("line_id"), line.int_at("cents"), line.int_at("still_held"))
  })

  @through = through
  @invoices.push(invoice)
}

// Expects each entry's split, the client's totals and its preview to be the model's.
fn Books.check_unbilled(self) {
  // A value is in sixtieths of a cent.
  var held = 0, held_value = 0, credit_value = 0, next_cents = 0
  var open_days = List<Int>(), is_any_taken_back = false
  for id, line in @lines {
    page = partner().get("/entries?line_id={id}")
    for at, sheet in line.sheets.sorted_by(sheet => sheet.id) {
      now = corrected(sheet)
      expect parts(page, "items.{at}.invoiced") == parts_of(sheet)
      expect parts(page, "items.{at}.split") == parts_of(now)
      held += now.count(:held)
      held_value += now.count(:held) * line.rate
      credit_value += (sheet.count(:charged) - now.count(:charged)) * line.rate
      is_pending = page.text_at("items.{at}.status") == "pending"
      if is_pending or now.count(:held) > 0 or parts_of(now) != parts_of(sheet) {
        open_days.push(sheet.day)
      }
    }

    owed_days = line.coverable_days()
    credit_value += owed_days.size * line.rate
    open_days.extend(owed_days)

    var next = copy line
    next.run(30)  // March 1
    next_cents += next.cost() - line.cost()
    for at, sheet in line.sheets {
      if next.sheets[at].count(:charged) < sheet.count(:charged) { is_any_taken_back = true }
    }
  }

  expect @project.preview().int_at("total_cents") == next_cents
  list = partner().get("/unbilled")
  rows = list_at(list, "items").map(totals_in)
  listed_at = rows.find_where(row => row[0] == @project.client)
  shown = listed_at.map(at => copy rows[at][2..]) else [0, 0, 0]

  // Whatever the list's rule is, it mustn't hide money that a run would give back. A run rounds
  // once for each line.
  if is_any_taken_back { expect listed_at is not none }
  if held == 0 { expect (shown[2] + next_cents).abs() <= @lines.size }

  expect shown == [held, (held_value + 30) / 60, (credit_value + 30) / 60]
  expect listed_at.map(at => list.text_at("items.{at}.oldest_day"))
    == open_days.min().map(day => copy days[day])
}

test "the server agrees with the model" (seed: u64) {
  set_time_limit(5m)
  with_server(() => {
    var rng = random.new(seed)
    var firm = ["Acme", "Bolt"].map(name => Books { project: add_project(name) })
    firm[0].add_line(17_333, ceiling: 3000, block: none)
    firm[1].add_line(6000, ceiling: none, block: 15)
    firm[0].add_line(9980, ceiling: 1000, block: 10)
    for step in 0..60 {
      edit books = firm[if rng.below(4) == 0 { 1 } else { 0 }]
      if rng.below(4) > 0 {
        id = books.lines.keys()[rng.below(books.lines.size)]
        change_line(books.project, id, edit books.lines[id], edit rng)
        continue
      }

      books.check_unbilled()
      books.bill(min(step / 12 + rng.below(2), 4))
    }

    for edit books in firm {
      books.bill(4)
      books.check_unbilled()
      for invoice in books.invoices {
        expect partner().get("/invoices/{invoice.int_at("id")}").body == invoice.body
      }
    }
  })
}

// Both lines begin with charged time in both months, so that many changes leave a credit.
test "the list has every credit that's owed, after each change" (seed: u64) {
  set_time_limit(5m)
  with_server(() => {
    var rng = random.new(seed), books = Books { project: add_project() }
    books.add_line(17_333, ceiling: none, block: 5)
    books.add_line(9980, ceiling: none, block: 8)
    for id, edit line in books.lines {
      for day in 0..4 {
        _ = line.log(Sheet { id: books.project.work(id, days[day], 7), day, approved: 7 })
      }
    }

    for step in 0..18 {
      if step % 6 == 0 { books.bill(4) }
      id = books.lines.keys()[rng.below(2)]
      change_line(books.project, id, edit books.lines[id], edit rng)
      books.check_unbilled()
    }
  })
}
