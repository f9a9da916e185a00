# Recurring Invoice Run

`invoices` bills subscriptions from a hand-edited file. Each run works out what should have been
charged through today, compares that with what it has issued, and closes the gap with numbered
invoices and credit notes.

Build it with `stet build -o tmp/invoices`, and put that file on your PATH.

## A first run
In a folder of its own, write `agreements.txt`:

```text
firm Northwind Hosting
  address 1 Quay Street, Bristol
currency EUR

customer acme Acme Ltd
  address 12 High Street, Leeds
  agreement web monthly
    2026-01-31 start Basic hosting at 100.00
    2026-03-10 change Pro hosting at 162.00

customer bo Bo's Bakery
  agreement support quarterly renewing 2026-01-01  # calendar quarters
    2026-02-15 start Phone support at 90.00
    2026-05-01 pause
    2026-06-01 resume
```

Then, in that folder:

```sh
invoices preview --today 2026-04-01  # shows every document, and changes nothing
invoices issue --today 2026-04-01    # writes issued/INV-000001.txt and issued/INV-000002.txt
```

Leave out `--today` to use the machine's local date. If Bo's Bakery turns out to have left in March,
replace its `pause` and `resume` lines with `2026-03-17 cancel`. Then
`invoices issue --today 2026-04-02` writes `issued/CRN-000001.txt`:

```text
Credit note CRN-000001                                        2026-04-02

From: Northwind Hosting
      1 Quay Street, Bristol
To:   Bo's Bakery
Ref:  bo

support, 2026-01-01 to 2026-03-31                                  15.00
    Not started, for 45 of 90 days (2026-01-01 to 2026-02-14)
    Phone support at 90.00, for 30 of 90 days (2026-02-15 to 2026-03-16)
    Cancelled, for 15 of 90 days (2026-03-17 to 2026-03-31)
    By the day, the period costs 30.00
    Already invoiced 45.00 on INV-000002
support, 2026-04-01 to 2026-06-30                                  59.34
    Cancelled, for the whole period
    Already invoiced 59.34 on INV-000002

Total credited                                                 EUR 74.34
```

`history.json` is the record of what's been issued. Back it up, and don't edit it. The exit code is
0 if all went well, 1 if the run was refused or failed, and 2 for a wrong command line.

## The agreements
| Line | Meaning |
|-|-|
| `firm NAME` | Who is billing. It's needed once. |
| `currency CODE` | Printed beside each total. It's needed once. Amounts have two decimal places. |
| `customer ID NAME` | The id is one word. The name may change, but keep the id. |
| `address TEXT` | A line of the address of the firm or customer just above. |
| `agreement ID FREQUENCY` | `monthly`, `quarterly` or `yearly`, counted from its start. Keep this id too. |
| `agreement ID FREQUENCY renewing DATE` | The same, but counted from DATE, so the first period may be partial. |
| `DATE start PLAN at PRICE` | The price is for a whole period, from 0 to 999999999.99. |
| `DATE change PLAN at PRICE` | A new plan or price. During a pause, it takes effect on resuming. |
| `DATE pause`, `DATE resume` | Paused days are free. |
| `DATE cancel` | Ends the agreement. No line may be dated after it. |

- A date is the first day on which its line applies, so `2026-04-01 cancel` makes March 31 the last
  day that's charged. Dated lines may be in any order.
- Indentation means nothing. A `#` begins a comment at the start of a line, or between spaces.
- Periods are billed in advance. One costs the average of its days' prices, to the nearest cent.
- The file describes the past too. Editing an old price corrects every period billed at it, so for a
  price rise, add a `change`. To go from monthly to yearly, cancel and start a new agreement.
- Leave ended agreements in the file. If one that was billed is missing, `issue` stops, and
  `issue --credit-removed` credits all that it was ever billed.

## What's proved, and what's tested
Proved, for every input:
- Whenever the history is saved, each customer's invoices minus credit notes equal the charges that
  were worked out, to the cent. That also holds for each period, so none is credited more than it
  was invoiced.
- If the history already matches the charges, nothing is added to it.
- A history that's saved begins with all the documents that were loaded, unchanged. Invoices and
  credit notes are each numbered 1, 2, 3 and so on.
- The periods that are listed for a range of dates cover it with no gap or overlap. Each begins on
  the billing day, or on the last day of a month that's too short for it.
- A period costs the average of its days' prices, to the nearest cent. That's never more than its
  dearest day's price, or less than its cheapest.
- A preview writes no file.

Only tested:
- Reading the agreements, gathering each one's periods from its start through today into the list
  of charges, and the text of the documents. Generated edits and runs compare the printed totals
  with a day-by-day model.
- That the history reads back as it was saved, that documents' files stay as they were written, and
  that a preview shows what a run issues.
- That a kill, a power cut, a failing disk or a second run at once loses and repeats nothing.
- The refusals in NOTES.md, and a run of 2,000 customers with ten years to catch up on.

Checked on each run: the numbers in `history.json` are in sequence, and reach as far as the files in
`issued/`. An amount that someone has edited there isn't detected.
