// A slow model of one line, for the tests of the calculation and of the server. It labels one
// minute at a time, and calls nothing of the code's.

pub type Label = covered | charged | held | written_off

pub data Sheet {
  id: Int = 0,
  day: Int,
  approved: Int,
  awaiting: Int? = none,  // the minutes of a correction that hasn't been reviewed
  labels: List<Label> = [],
}

pub data LineModel {
  rate: Int,
  ceiling: Int?,
  terms: List<Int?>,  // the retainer that was agreed from January, and from February
  hold_days: Int? = none,
  sheets: List<Sheet> = [],
}

pub fn Sheet.count(self, label: Label) -> Int { @labels.count(each => each == label) }

// Days 0 and 1 are in January, which is month 0, and the others in February.
fn Sheet.month(self) -> Int {
  if @day < 2 { 0 } else { 1 }
}

fn Sheet.relabel_one(edit self, from: Label, to: Label) -> Bool {
  @labels[@labels.find(from) else return false] = to
  true
}

pub fn Sheet.stops_run(self, through: Int) -> Bool {
  @day <= through and @awaiting is some(minutes) and minutes < @approved
}

pub fn Sheet.follow_correction(edit self) {
  while @labels.size < @approved { @labels.push(:held) }
  for label in [Label.held, :written_off, :charged, :covered] {
    while @labels.size > @approved { _ = @labels.remove(@labels.find(label) else break) }
  }
}

// Returns the sheet's position, which is after all that aren't newer.
pub fn LineModel.log(edit self, take sheet: Sheet) -> Int {
  at = @sheets.count(each => each.day <= sheet.day)
  @sheets.insert(at, sheet)
  at
}

pub fn LineModel.cost(self) -> Int {
  sixtieths = @sheets.sum(sheet => sheet.count(:charged) * @rate)
  sixtieths / 60 + if sixtieths % 60 >= 30 { 1 } else { 0 }
}

pub fn LineModel.block(self, month: Int) -> Int { @terms[month] else @terms[0] else 0 }

pub fn LineModel.covered(self, month: Int) -> Int {
  @sheets.filter(sheet => sheet.month() == month).sum(sheet => sheet.count(:covered))
}

// Returns the day of each charged minute that its month's block has room for, once the approved
// corrections are followed.
pub fn LineModel.coverable_days(take self) -> List<Int> {
  for edit sheet in @sheets { sheet.follow_correction() }
  var days = List<Int>()
  for at in 0..@sheets.size {
    month = @sheets[at].month()
    while @covered(month) < @block(month) and @sheets[at].relabel_one(:charged, :covered) {
      days.push(@sheets[at].day)
    }
  }

  days
}

fn LineModel.charge(edit self, due: Int) {
  for at in 0..due {
    while @sheets[at].relabel_one(:held, :charged) {
      if @cost() <= (@ceiling else continue) { continue }
      _ = @sheets[at].relabel_one(:charged, :held)
      return
    }
  }
}

pub fn LineModel.run(edit self, through: Int) {
  due = @sheets.count(sheet => sheet.day <= through)
  for at in 0..due { @sheets[at].follow_correction() }
  for at in 0..due {
    month = @sheets[at].month()
    for label in [Label.charged, :held] {
      while @covered(month) < @block(month) {
        if not @sheets[at].relabel_one(label, :covered) { break }
      }
    }
  }

  @charge(due)
  days = @hold_days else return
  for edit sheet in @sheets {
    if through - sheet.day >= days {
      while sheet.relabel_one(:held, :written_off) {}
    }
  }
}

// One line's fees. Months are numbered from 0.
pub data FeeModel {
  terms: Map<Int, Int> = Map(),  // the fee of the term that begins in each month
  billed: Map<Int, Int> = Map(),
  pauses: Set<Int> = Set(),    // the months whose latest term had 0 minutes
  has_lost_fee: Bool = false,  // to one of those
}

pub fn FeeModel.fee(self, month: Int) -> Int {
  if month < 0 { 0 } else { @terms.get(month) else @fee(month - 1) }
}

fn FeeModel.is_paused(self, month: Int) -> Bool {
  month >= 0 and if @terms.has(month) { @pauses.has(month) } else { @is_paused(month - 1) }
}

// Returns false if the term is refused, since it needs a fee.
pub fn FeeModel.set_term(edit self, month: Int, minutes: Int, fee: Int?) -> Bool {
  has_fee = @terms.any((_, cents) => cents > 0) or not @billed.is_empty() or @has_lost_fee
  if minutes > 0 and fee is none and @is_paused(month) and has_fee { return false }
  if minutes == 0 {
    @pauses.add(month)
    if @terms.any((from, cents) => from >= month and cents > 0) { @has_lost_fee = true }
  } else {
    _ = @pauses.swap_remove(month)
  }

  cents = fee else if minutes == 0 { 0 } else { @fee(month) }
  @terms[month] = cents
  if minutes == 0 { @terms.retain((from, _) => from <= month) }
  true
}

pub fn FeeModel.owed(self, month: Int) -> Int { @fee(month) - (@billed.get(month) else 0) }
