# Recurring Invoice Run

`invoices` is a command for a small firm that bills subscriptions monthly, quarterly or yearly. You
keep your agreements in a text file. Each run works out what should have been charged through today,
compares that with what it has issued, and closes the gap with numbered invoices and credit notes.
It can charge tax, and add that up for the return. It keeps no record of payments.

Build it with `stet build -o tmp/invoices`, and put that file on your PATH.

## A first run
In a folder of its own, write `agreements.txt`:

```text
firm Northwind Hosting
  address 1 Quay Street, Bristol
currency EUR

customer acme Acme Ltd
  address 12 High Street, Leeds
  agreement web monthly
    2026-01-31 start Basic hosting at 100.00
    2026-03-10 change Pro hosting at 162.00

customer bo Bo's Bakery
  agreement support quarterly renewing 2026-01-01  # calendar quarters
    2026-02-15 start Phone support at 90.00
    2026-05-01 pause
    2026-06-01 resume
```

Then, in that folder:

```sh
invoices preview --today 2026-04-01  # shows every document, and changes nothing
invoices issue --today 2026-04-01    # writes issued/INV-000001.txt and issued/INV-000002.txt
```

If Bo's Bakery turns out to have left in March, replace its `pause` and `resume` lines with
`2026-03-17 cancel`. Then `invoices issue --today 2026-04-02` writes `issued/CRN-000001.txt`:

```text
Credit note CRN-000001                                        2026-04-02

From: Northwind Hosting
      1 Quay Street, Bristol
To:   Bo's Bakery
Ref:  bo

support, 2026-01-01 to 2026-03-31                                  15.00
    Not started, for 45 of 90 days (2026-01-01 to 2026-02-14)
    Phone support at 90.00, for 30 of 90 days (2026-02-15 to 2026-03-16)
    Cancelled, for 15 of 90 days (2026-03-17 to 2026-03-31)
    By the day, the period costs 30.00
    Already invoiced 45.00 on INV-000002
support, 2026-04-01 to 2026-06-30                                  59.34
    Cancelled, for the whole period
    Already invoiced 59.34 on INV-000002

Total credited                                                 EUR 74.34
```

## Everyday use
Whenever you want to bill, bring `agreements.txt` up to date, read what `invoices preview` shows,
and run `invoices issue`. Then send the documents that it names. A run gives each customer at most
one invoice and one credit note. Its date is the machine's local date, unless you give `--today`.

The exit code is 0 if all went well, 1 if the run was refused or failed, and 2 for a wrong command
line. A run that failed may still have issued its documents, so run it again, and send those that
either run names.

`history.json` is the record of what's been issued. Back it up by copying it, and don't edit it or
the files in `issued/`, since every command stops if those disagree. If you know that it's a
document's file that was changed, delete that file, and `issue` writes it again.

These limits can hurt without warning:
- Never reuse an id. Within 180 days, nothing stops it.
- The first word after `customer` is the id, so `customer Acme Holdings Ltd` bills "Holdings Ltd".
- Comment out all of an agreement's lines, or those that remain join the agreement above.
- An `issue` with an earlier `--today` can change a return that's been filed.
- A document's file can't be a link that leads out of `issued/`.

## The agreements
The file needs one `firm` line and one `currency` line. Each line has one of these forms:

| Line | Meaning |
|-|-|
| `firm NAME` | Who is billing. |
| `currency CODE` | It's printed beside each total. Amounts have two decimal places. |
| `customer ID NAME` | Who is billed. The name may change, but keep the id. |
| `address TEXT` | A line of the address of the firm or customer just above. |
| `terms DAYS` | The days allowed for payment, from 0 to 365, for the firm or customer just above. |
| `pay TEXT` | A line of the firm's payment details. It goes under the firm. |
| `agreement ID FREQUENCY` | `monthly`, `quarterly` or `yearly`, counted from its start. Keep this id too. |
| `agreement ID FREQUENCY renewing DATE` | The same, but counted from DATE, so the first period may be partial. |
| `DATE start PLAN at PRICE` | The price is for a whole period, from 0 to 999999999.99. |
| `DATE change PLAN at PRICE` | A new plan or price. During a pause, it takes effect on resuming. |
| `DATE pause`, `DATE resume` | Paused days are free. |
| `DATE cancel` | Ends the agreement. No line may be dated after it. |
| `tax NAME` | A heading for a tax's rates, with a one-word name. It may be below the lines that use it. |
| `DATE rate PERCENT` | The tax's rate from that day, from 0 to 100, with at most three decimals. |
| `taxed NAME` | The tax for the firm, customer or agreement just above. |

- A date is the first day on which its line applies, so `2026-04-01 cancel` makes March 31 the last
  day that's charged. Dated lines may be in any order. Of two with one date, the lower comes second.
- Indentation means nothing. A `#` begins a comment at the start of a line, or between spaces.
- A `firm`, `customer`, `address` or `pay` line can't have a comment, and a lone `#` on one stops
  `issue` and `preview`. Write `Suite #4`, or put the comment on a line of its own. A `#` that
  touches a word is printed with the rest of the line, so `#late payer` would be too.
- In a plan's name, the word `at` may not be followed by a word that begins with a digit from 0 to
  9, or by a price such as `.50`, since nobody could tell which price is meant. So
  `Basic at 30.00 #was at 25.00` and `Desk at 12 High St at 40.00` stop `issue` and `preview`, even
  if the agreement has ended. `Support at home at 30.00 # was at 25.00` is fine. Rewording a plan
  issues nothing.
- Periods are billed in advance. One costs the average of its days' prices, to the nearest cent.
- The file describes the past too. Editing an old price corrects every period billed at it, so for a
  price rise, add a `change`. To go from monthly to yearly, cancel and start a new agreement.

## When `issue` needs an option
What's issued can't be undone, so `issue` stops at two things that are probably slips.

- Leave ended agreements in the file. If one that was billed is missing, `issue` stops, and
  `issue --credit-removed` credits all that it was ever billed, however long ago.
- A line of a new document is *old* if its period's last day is more than 180 days before the run's
  date. If an agreement that's in the file would get one, as after a mistyped year or a reused id,
  `issue` issues nothing for anyone. It names each such agreement, with the first day of its
  earliest old period. If the agreements are right, `issue --allow-old` goes ahead, for that run.
- Neither option stands in for the other, or changes what's issued. `preview` needs neither, and
  gives the same warnings on standard error.

## When and how to pay
You can give payment terms and payment details under the firm:

```text
firm Northwind Hosting
  terms 30
  pay Quay Bank, Bristol
  pay Account #4417
```

With those lines, an invoice that's dated 2026-01-31 ends like this:

```text
Total due                                                      EUR 30.00

Payment is due by 2026-03-02.
Pay:  Quay Bank, Bristol
      Account #4417
```

- The due date is the invoice's date plus that many calendar days, whatever periods it bills.
  Weekends count like any other day.
- A customer's own `terms` outrank the firm's, and each heading may have one. If neither has terms,
  there's no due date. Payment details are shown with or without one.
- A credit note shows neither, and editing these lines only affects later invoices.

## Tax
Define each tax with its rates, and say with `taxed` lines which one applies:

```text
firm Northwind Hosting
  taxed VAT
currency EUR

tax VAT
  2026-01-01 rate 20
tax Export
  2026-01-01 rate 0

customer acme Acme Ltd
  agreement web monthly
    2025-12-05 start Basic hosting at 30.00

customer bo Bo's Bakery
  taxed Export
  agreement web monthly
    2026-01-05 start Basic hosting at 50.00
```

- An agreement's own `taxed` outranks its customer's, which outranks the firm's. Once any tax is
  defined, every agreement needs one of the three. For exempt sales, use a tax whose rate is 0.
- A `taxed` line that follows any of an agreement's dated lines, with no heading between, stops
  `issue` and `preview`, even if the agreement has ended. Move it above the customer's first
  agreement, or above this agreement's dated lines. Moving an agreement's own up issues nothing.
- Prices exclude tax. A whole period takes the rate of the day on which it comes due, whenever it's
  invoiced. Before its tax's first rate it's untaxed, so registering leaves the past alone.
- A period's tax is its cost times its rate, and half a cent rounds up.
- For a new rate, add a `rate` line. Editing an old one, or a `taxed` line, changes the past: each
  period that it affects is credited with its old tax, and invoiced afresh.
- Neither a tax nor a `taxed` line has an end date. When a customer's tax changes from some day on,
  cancel the agreement and start a new one with its own `taxed`. Date both lines that day, give the
  new one another id, and use `renewing` to keep the billing day.
- A taxed line ends with its tax, such as `VAT at 20%: 6.00`. Its document has a subtotal and a row
  for each rate, and its total includes the tax.

After `invoices issue --today 2026-01-05`, `invoices tax --from 2026-01-01 --to 2026-03-31` prints:

```text
Export at 0% on 50.00                                               0.00
VAT at 20% on 30.00                                                 6.00
No tax on 30.00                                                     0.00
Total tax                                                       EUR 6.00
```

That's the invoices minus the credit notes that are dated in the range, with both ends included. If
there's no `history.json` in the folder, the command says so and exits with 1, even for a firm that
has issued nothing yet.

## Overlapping runs and shared folders
On one machine, runs may overlap. A second `issue` waits for the first if they have the same
`issued/`. If they don't, because that folder was moved or another folder has a symbolic link to
`history.json`, one of them may exit with 1 before it issues anything. Run that one again.

- `issue` issues nothing while `history.json` has a hard link, as `ln` or `cp -al` makes, since a
  save would leave the other name out of date. To share it, use `ln -s`.
- A copy of `history.json` is a separate history, so issuing from both uses numbers twice.
- Machines that share a folder have to take turns, since a network drive's locks may not keep out a
  run on another machine.

## What's proved
The proofs start from the agreements and the history as they were read, and end with documents that
haven't been laid out or written yet. Between those two points, these rules hold for every input.

Amounts:
- After `issue` succeeds, and whenever it saves the history, each period's invoices minus credit
  notes equal its cost under the agreements, to the cent. So each customer's total is right too. A
  period costs nothing if it isn't due by the run's date.
- At those same times, each period's tax invoiced minus tax credited is its rate on its cost, to the
  nearest cent. Nothing stays billed under any other tax or rate. A period has the rate of the day
  on which it comes due.
- No run leaves a period credited more than it was invoiced, in cost or in tax, under any one tax
  and rate.
- What a period is billed doesn't depend on the terms or the payment details.
- A period costs the average of its days' prices, to the nearest cent. Days that are paused,
  cancelled or before the start count as 0. So it never costs more than its dearest day's price, or
  less than its cheapest.

Days and periods:
- Each day has the plan, pause or cancellation that the agreement's dated lines give it.
- Each period that has come due is charged once, and no other is. An agreement's periods have no gap
  or overlap. Each begins on the billing day, or on the last day of a month that's too short for it.
  Without `renewing`, the start date is the billing day.
- The stretches of days that are worked out for an explanation make up the whole period, and each
  has the plan, pause or cancellation that applied on those days.

Documents:
- A run keeps all the documents in the history, unchanged, and adds none if the history is already
  right. Invoices and credit notes are each numbered 1, 2, 3 and so on.
- Each new document has the run's date, the firm's name, address and currency, and the name and
  address of its customer, if they're still in the file. Its total is the sum of its lines and
  their tax.
- Each new invoice's due date is its own date plus its customer's terms, or else the firm's, and it
  has none if there are no terms. So it's never due before its date, or over 365 days after. It has
  just the firm's payment details, in order. A credit note has neither.
- A return has at most one row for each tax and rate, which is the invoices minus the credit notes
  in its range. A document's rows add up its own lines in the same way.
- The returns for adjoining ranges add up to the return for the whole, if nothing is issued between
  asking for them. A later run whose date is in a range can still add to that range's return.
- `tax` only succeeds if it has read a history, and its return is made from all of that history's
  documents.
- If the text that's made for `history.json` is accepted again, it gives the same documents.

Safeguards:
- A run has the date that was asked for, and nothing is issued for a date after the machine's or
  before the latest document's.
- An agreement that's missing from the file is only credited with `--credit-removed`. Any other only
  gets an old line with `--allow-old`. Neither option changes what's issued.
- `preview` and `tax` write no file, and `tax` doesn't read the agreements. `issue` only writes the
  documents' files from a history that it has just loaded or saved, and never replaces one.

Two steps of reading the agreements are proved too:
- Storing a `terms` line changes only the terms, and storing a `pay` line only the payment details.
- Once a `start` or a `change` is split into words, without its comment, it's refused if it has `at`
  and a price twice.

## What's only tested
- The rest of reading the agreements is only tested: accepting the right lines, refusing the others,
  such as an id that's in the file twice, and giving each line to the right heading. That includes
  whose the terms and the payment details are, and which `taxed` line covers each agreement.
- So is all that's printed: each line's period, amount, tax and explanation, which rows are shown
  and in what order, the due date, the payment details, and a return's `Total tax`. Tests make
  random edits and runs, and compare that text with a separate day-by-day model.

Tests, and no proofs, also show these things:
- A name, an address or a line of payment details is printed whole, or else it's refused.
- A run goes ahead if it has the options that it needs, and its warnings name the right agreements.
- A quarter is three months and a year twelve. The proofs take that from the code's own table.
- `tax` uses the range that you gave, and goes ahead whenever there's a sound history.
- A folder from before there was tax or payment terms still opens, and its documents count as
  untaxed.
- A preview shows what a run issues, and no customer gets two documents of one kind from a run.
- Each document gets its file, and the saved history reaches the disk and is what the next run
  loads. So it's only tested that a rerun issues nothing, and that no later run loses a document or
  uses its number again.
- A kill, a power cut or a failing disk loses and repeats nothing. Nor do overlapping runs, even if
  `issued/` is moved or swapped meanwhile, or folders share `history.json` by a link.
- Each document is named in some run's output, even if runs fail or are cut off.
- The machine's local date is read correctly, and the other refusals in NOTES.md are made.
- A run can bill 2,000 customers with ten years to catch up on, and all of that can then be taxed
  and added up for a return.

To run the proofs, use `stet prove --thorough`. For the tests, use `stet test --thorough --scripts`.

## What's checked on each run
- `history.json` matches its checksum, and its numbers are in sequence.
- Each document's file in `issued/` has a record there, and is just what that record says.
- Before a save, `history.json` has no hard link, and hasn't changed since the run read it.

Those checks catch damage and slips, but not someone who alters the history and the files to match.
Nor can they notice an old backup of the history if the later documents' files are gone too. A
history from before there were checksums gets one with its next document. Until then, a changed
amount in it only shows if that document's file is there.
