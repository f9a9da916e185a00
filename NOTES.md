# Notes

## Open questions
- Should `at .50` be allowed in a plan's name? The rule for names only refuses `at` before a digit,
  but `.50` is read as a price, so `Basic at .50 #was at .25` would break rule 16. For now it's
  refused, and so is `Gauge at .45 at 30.00`.

## Rules that must always hold
1. After a run, my invoices minus my credit notes equal what my agreements now say, to the cent,
   both before tax and with it.
2. An invoice or a credit note that I've been issued never changes and never disappears.
3. Running again straight away issues nothing, even after a crash or beside another run.
4. If I'm billed on the 31st, I'm billed on the last day of a shorter month, and then on the 31st
   again. No day falls in two of my periods, or in none.
5. I pay for each day at the price that applied on that day, and nothing for a day that's paused or
   cancelled. A whole period at one price costs exactly that price, before tax.
6. No number is used twice or skipped. Overlapping runs on one machine's history never use a number
   twice or bill a period twice.
7. A preview changes nothing, and shows just what a run would issue.
8. A name, an address or a line of payment details is printed whole, or the run is refused.
9. No run invoices or credits a period that ended more than 180 days before its date, unless it was
   given the option that allows it.
10. `--allow-old` and `--credit-removed` only decide whether a run goes ahead, never what it issues.
11. After a run, each period's tax invoiced minus tax credited is its rate on its cost, to the cent,
    despite any corrections. Nothing stays billed under any other tax or rate.
12. Tax is only credited under the name and rate at which it was invoiced, and never more than was
    invoiced.
13. The return equals the issued documents, so returns for adjoining ranges add up to the return for
    the whole. Asking for it changes nothing.
14. An invoice's due date is its own date plus its customer's terms, which are their own or else the
    firm's. With no terms it has no due date, and a credit note never has one.
15. Terms and payment details never change an amount.
16. A dated line that gives `at` and a price twice, outside a comment, is refused.
17. A return only succeeds if it has read a history.

## Other rules
- A period is billed in advance, and changes already entered for later in that period count at once.
- The date of a cancellation or a pause isn't charged. A pause doesn't move the billing day.
- Deleting an agreement from the file refunds it in full, but only with `--credit-removed`.
- A line's age counts from its period's last day, even if the agreement was cancelled before that.
  The warning gives the period's first day, even if the agreement started after that.
- A backdated `cancel` doesn't override the lines that are dated after it. The run stops until
  they're deleted, since the cancellation's date may be the slip.
- There's no record of payments, and only one currency.
- A run gives each customer at most one invoice and one credit note, with a line for each period.
  The two are never netted against each other.
- A period that costs nothing, or whose cost and tax haven't changed, gets no line. So a new name,
  address or plan name alone issues nothing, and nor do new terms or payment details.
- An invoice keeps the due date and the payment details that it was issued with, even if its file is
  written again. One that corrects or replaces an earlier invoice is due from its own date.
- An agreement's first period comes due on the day that it starts. A later one comes due on its
  first day, even if it begins with a pause.
- Half a cent rounds up, once for each period's cost, and once for the tax on that cost. So a row's
  tax, which is the sum of its lines', may not be just its rate on the row's amount.
- A correction's tax is the gap between the period's tax now and the tax that stands billed for it.
  A period that's no longer due gets back just the tax that it was billed.
- If a billed period's tax changes name or rate, or it gains or loses one, a run credits all that
  stands billed, with the old tax, and invoices it afresh. Both lines say so. If the period now
  costs nothing, there's only the credit, which is explained by that.
- A tax's name is matched exactly, so `VAT` isn't `vat`. A `taxed` line has to name a tax even if it
  covers no agreement, and an agreement needs one even if it ended before any tax began.
- Neither a tax nor a `taxed` line has an end date. A firm that deregisters can add a rate of 0, but
  its documents then still name the tax.
- A `tax` heading ends the customer above it, so an `agreement` can't come next.
- A customer's `terms` go above their first agreement. `currency` isn't a heading, so a `terms` or a
  `pay` after it is still under the heading above. DAYS may have leading zeros.
- The return goes by each document's date, and not its periods'. It ignores `--today`, and counts a
  document whose file is missing. Documents from before there was tax count as untaxed.
- Of two lines with the same date, the lower one comes second. A `start` and a `cancel` on one day
  cost nothing.
- Editing an agreement's frequency or billing day credits the old periods in full, and invoices the
  new ones. Without `renewing`, the start date is the billing day.
- Only a lower-case `at` comes before a price, so a plan may be called `Desk At 12 High St`.
- Any mistake in the agreements stops the whole run, and the first one found is reported.
- Years run from 0001 to 9998, but a return's range may have any date. A price has only digits and
  at most two decimal places, and a rate only digits and at most three, with no `%`.
- `issue` refuses a date after the machine's own. It and `preview` refuse a date before the latest
  document's, and a currency other than that document's.
- Every command refuses a damaged history, or one that lacks a document whose file is in `issued/`.
  Damage includes a wrong checksum, but not other spacing or line endings.
- A history with no checksum is trusted, since an earlier version saved none. So a changed amount in
  one is billed again if that document's file is missing too.
- A first run needn't be asked for. If the history and the files in `issued/` are all lost, billing
  starts over from number 1. If they're all put back to an old backup, the later numbers are used
  again.
- Every command refuses to go on if a document's file differs from its record by even a byte, as
  with a note such as "Paid". So an issued document's layout can't change.
- Files in `issued/` that aren't named like a document are ignored. A name needn't have six digits
  to count, so `INV-2026.txt` is taken for invoice 2026.
- Every command stops if `history.json`, `issued/` or a document's file is there but can't be read,
  as with a link that leads nowhere.
- `issue` writes again any document whose file is missing from `issued/`, and says so. So copy the
  files out to send them, and don't move them.
- `issue` names each document before it writes its file. So one that a failed run didn't name is
  named by the next, as missing. If it can't print the names, it stops before writing those files.
- If `issued/` is moved or replaced before a run saves the history, that run issues nothing. If it's
  moved later, the run's files go with it, and the next `issue` writes them again as missing.
- A hard link to `history.json` only stops an `issue` that has something to issue.
