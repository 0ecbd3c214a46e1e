# Notes

## Open questions about the spec
Each has the answer that the program gives today.
- **Is a ceiling in money or in hours?** In money, for the line's whole life. Time that a retainer covers doesn't count toward it.
- **When is time written off?** When it doesn't fit under the ceiling and is as old as the line's `hold_days`. A line without that holds its time for ever, so nothing is given away until a partner chooses to.
- **What is an approved minute before a run has seen it?** Held.
- **Does this service bill the retainer's own fee?** No. It's taken as already paid, and invoices show covered time at no charge.
- **Do lines share a retainer, and do unused hours roll over?** Neither. Each line has its own block for each calendar month, and work draws on the month in which it was done.

## Rules that must always hold
1. Every approved minute is covered, charged, held or written off, and only one of these. Time that isn't approved is never billed.
2. Billing never passes a line's ceiling.
3. Raising a ceiling frees the oldest held time first.
4. A client isn't charged for time that their retainer could cover, and a retainer never covers more than its block.
5. An issued invoice never changes. A correction is an adjustment on the next one.
6. No minute is billed twice, even if a run is repeated, or two start at once.
7. Only the work order's lead or a partner approves time, and nobody approves their own.
