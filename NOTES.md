# Notes

## Open questions
SPEC.md leaves these open. Each has the answer that the program uses today.

- **Is a period billed in advance or in arrears?** In advance. It comes due on its first day, and
  changes already entered for later in that period count at once.
- **Is the date of a cancellation or a pause charged?** No. Every date in the agreements is the
  first day on which its line applies.
- **Should deleting an agreement from the file refund it?** By the spec's equation it does, in full.
  But a deletion is as likely to be a slip or a tidy-up, and a credit note can't be taken back, so
  the run asks to be told that it's meant.
- **Does a pause move the billing day?** No. Paused days are free, and the periods stay put.
- **Tax, payments and several currencies** aren't mentioned, so there are none.

## Rules that must always hold
1. After a run, my invoices minus my credit notes equal what my agreements now say, to the cent.
2. An invoice or a credit note that I've been issued never changes and never disappears.
3. Running again straight away issues nothing, even after a crash or beside another run.
4. If I'm billed on the 31st, I'm billed on the last day of a shorter month, and then on the 31st
   again. No day falls in two of my periods, or in none.
5. I pay for each day at the price that applied on that day, and nothing for a day that's paused or
   cancelled. A whole period at one price costs exactly that price.
6. No number is used twice or skipped.
7. A preview changes nothing, and shows just what a run would issue.
