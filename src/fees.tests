import ./ceiling { Cents }

fn month_of(text: Str) -> YearMonth { YearMonth.parse(text) else panic("that's a month") }
fn day_of(text: Str) -> Date { Date.parse(text) else panic("that's a date") }

fn differences(agreed: [(Str, Cents)], billed: [(Str, Int)], through: Str) -> List<Text> {
  terms =
    agreed.map(((month, fee_cents)) => Term { from_month: month_of(month), minutes: 60, fee_cents })
  of_line(terms, Map.of(billed, ((month, cents)) => (month_of(month), cents)), day_of(through))
    .map(each => "{each.month} {each.kind.name} {each.cents}")
}

test "a month is due from the last day of the month before" {
  for (through, month) in [
    ("2025-12-30", "2026-01"),
    ("2025-12-31", "2026-02"),
    ("2026-01-01", "2026-02"),
    ("2026-02-28", "2026-04"),
    ("2026-11-30", "2027-01"),
    ("2024-02-28", "2024-03"),
    ("2024-02-29", "2024-04"),
  ] {
    expect first_not_due(day_of(through)) == month_of(month)
  }
}

test "missed months are caught up, each at its own term's fee" {
  agreed: List<(Str, Cents)> = [("9999-12", 9), ("2026-02", 70), ("0000-01", 0), ("2025-12", 50)]
  expect differences(agreed, [], "2026-01-31")
    == ["2025-12 fee 50", "2026-01 fee 50", "2026-02 fee 70"]
  expect differences(agreed, [("2026-01", 50)], "2026-01-30") == ["2025-12 fee 50"]
  expect differences(agreed, [], "2025-11-29").is_empty()
  expect differences([], [], "2026-01-31").is_empty()
}

test "a month that was billed is adjusted, even if it was refunded or no term has a fee" {
  expect differences([("2026-01", 0)], [("2026-02", 50), ("2026-01", 0)], "2026-02-28")
    == ["2026-02 adjustment -50"]
  expect differences([("2026-01", 70)], [("2026-01", 0)], "2026-01-31")
    == ["2026-01 adjustment 70", "2026-02 fee 70"]
}
