# Timesheets into invoices

A consulting firm's billing service: an HTTP API on Postgres, written in Stet. SPEC.md describes it, and NOTES.md has its rules.
