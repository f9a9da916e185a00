# Reviews
Both bugs below have been fixed since. So have three of the points for the owner: a remark that
became the price, a `taxed` below a customer's agreements, and a nil return with no history. The
owner accepts the other points as they stand.

## 2027-01-07, a second look
This looked where the review below didn't, at the same code. One more bug, which also needs an
unusual setup. That review's bug and its questions are still open.

### Bug: if `issued/` is replaced during a run, a second run doesn't wait, and uses its numbers
This is in one folder, with no links. While a run works, `issued/` is swapped for an identical copy,
as a restore might do, and another run starts. The long past just makes the first run last.

```sh
{ printf 'firm F\ncurrency EUR\n'; for i in $(seq 500); do
  printf 'customer c%s C\nagreement w monthly\n2016-01-01 start Basic at 30\n' $i; done
} > agreements.txt
invoices issue --today 2026-01-01 --allow-old
cp -a issued copy
invoices issue --today 2026-02-01 > one 2>&1 &
sleep 0.05; mv issued old; mv copy issued
invoices issue --today 2026-03-01 > two 2>&1; wait
```

- **Right:** each number is used once, and an issued invoice never changes, by rules 2 and 6 in
  NOTES.md and "A second `issue` waits for the first". It would do too if one run stopped before it
  issued anything.
- **Seen, in 16 of 20 tries on one machine:** the first run issues INV-000501 to INV-001000 for
  30.00 each, writes their files, and exits with 0. The second issues the same numbers for 60.00
  each, and exits with 1, saying that a file "already exists. What was due has been issued". The
  history has only the second run's. Every command is then refused, since a file "doesn't match
  history.json". If those files are deleted, as README.md suggests, they come back for 60.00.
- In 2 of the other 4 tries, both runs named an INV-000501 too, but the folder still worked.
- With just `mv issued sent` in place of the swap, it happened in 20 of 20 tries. With `issued/`
  left alone, it didn't happen in 30.

### For the owner to decide
Each of these follows README.md or NOTES.md, and was tried. The first four gave no warning.

1. **An id that's used again within 180 days gets past both safeguards.** Old Co was invoiced 120.00
   for September to December as `customer 7`, with `agreement web`. Its lines were then replaced by
   New Co's, with the same ids and a start on 2026-12-01. On 2027-01-07, New Co got a credit note
   for 90.00 that it had never been invoiced, and no invoice for its December. Likewise, writing a
   returning customer's new `start` over their ended agreement refunded its three months.
2. **A customer with no id loses the first word of its name.** `customer Acme Holdings Ltd` issues
   an invoice to "Holdings Ltd", which can't be changed afterward.
3. **Commenting out an agreement can reprice the one above it.** With a `#` before its `agreement`
   and `start` lines but not before its `change … at 7`, the agreement above went from 50.00 a month
   to 7.00. The one that was commented out hadn't been billed yet, so nothing stopped the run.
4. **Renaming a tax gives old invoices new due dates.** Changing `V` to `VAT`, at the same 20%,
   credited an invoice that was due by 2026-10-01, and replaced it with one that's due by
   2027-02-06. The new one doesn't give the number of the old one or of the credit note.
5. **Archiving an invoice and leaving a link stops every command.** With `issued/INV-000001.txt` a
   link to `../sent/INV-000001.txt`, which is readable and unchanged, the error is "access is
   denied", with advice for a programmer about package.stet. Nothing is lost.

### Also tried, with nothing found
- 11,340 runs of the built program's three commands, with one of eight errors or four signals at
  each system call in turn. Every success had the right output. After each `issue` and a rerun, the
  history and the files were those of an undisturbed run, and each document had been named.
- 40,000 agreement files with lines or words moved, repeated, dropped or commented out, and with odd
  spaces, against a separate reader written for this review. Both refused the same files. On the
  6,471 others, they agreed on names, addresses, amounts, tax, due dates and payment details.
- One folder carried through four earlier versions of the program and then this one. Its files were
  all written again byte for byte. The last of those versions refuses the newer history.
- 49,920 single bits flipped in a history whose files were gone, a history that's doubled or has a
  key twice, and one that `jq` or Python had saved again.
- Mistyped and empty options, other encodings, negative returns, a limit on a file's size, and
  output sent into the program's own files.
- 20,000 agreements under one customer, 20,000 customers removed at once, 2,000 taxes and a preview
  of every year each took under 6 s. Twenty agreements with a change every day for twenty years took
  10 s.

## 2027-01-07, after due dates and payment details
One bug, which needs an unusual setup. With well-formed agreements in one folder, no amount, tax,
due date or number was wrong.

### Bug: two runs that reach one history through a link use a number twice
Two folders share `history.json` by a link, and each has its own `issued/`. Taking turns works, but
running at once doesn't:

```sh
mkdir a b
printf 'firm F\ncurrency EUR\ncustomer a A\nagreement w monthly\n2026-01-01 start Basic at 30\n' \
  > a/agreements.txt
(cd a; invoices issue --today 2026-01-01)
ln -s ../a/agreements.txt ../a/history.json b/
(cd a; invoices issue --today 2026-02-01) & (cd b; invoices issue --today 2026-03-01) & wait
```

- **Right:** February is invoiced once, and each number is used once, by rules 2, 3 and 6 in
  NOTES.md and "A second `issue` waits for the first". Refusing the link would do too.
- **Seen, in 24 of 40 tries on one machine:** both runs issue an INV-000002 and exit with 0. The one
  in `a` is for 30.00 and the one in `b` for 60.00, and both bill February. The history keeps only
  one of them. From then on, the other folder is refused, since its file "doesn't match
  history.json". If the runs have the same date, both say that they issued the same invoice.
- It didn't happen in 20 tries with `issued/` linked too.

### For the owner to decide
Each of these follows README.md or NOTES.md. Each was tried, and gave no warning.

1. **A remark after a price can become the price.** `2026-01-01 start Basic at 30.00 #was at 25.00`
   invoices 25.00, for a plan called "Basic at 30.00 #was". A `#` that touches a word isn't a
   comment, and the last `at` wins. Two dated lines that are joined into one go the same way. Refuse
   a plan whose name has `at PRICE` in it? Also, `customer a Acme #late payer` prints the remark.
2. **A line can belong to another heading than it seems to.** A `taxed Export` below a customer's
   two agreements, indented as the customer's, covers only the second, and the first gets the firm's
   VAT. A `terms 30` after a `currency` line that's below a customer is that customer's alone.
3. **An earlier `--today` changes a return that may have been filed.** On 2027-01-07,
   `issue --today 2026-03-31` went ahead, since no document was later. It raised the tax for 2026's
   first quarter from 20.00 to 60.00, with an invoice that was due by 2026-04-30. It needed no
   `--allow-old`, since age counts from the run's date.
4. **A run without the history starts over.** A copy of `agreements.txt` in another folder issued a
   second INV-000001, for periods already billed. An old backup of the history reuses numbers too,
   once the files have been moved out of `issued/`. In a folder with no history, `tax` says
   `No documents` and succeeds, which looks like a nil return.
5. **Some mistyped years get past the 180 days.** A yearly start of 2025-01-05, meant as 2026,
   invoices two years on 2026-01-06. A first rate dated 2062, meant as 2026, invoices with no tax.
6. **Agreements that are cut short can still be read.** With a last line `… at 300.00` cut to
   `… at 30`, the next run credited 810.00 of the 900.00 billed.
7. **Any history is trusted once its checksum line is deleted.** With 30.00 changed to 3.00 there,
   and the invoice's file gone, another 27.00 was invoiced.
8. **Changing a customer's tax inside a period can add a cent.** By README.md's advice there are
   then two agreements, and each is rounded. April at 9.99, split on the 16th, costs 10.00.

### Also tried, with nothing found
- 10,000 runs over random edits, against a separate day-by-day model that read only the printed
  documents. It had month ends, leap days, ties, pauses, removed agreements, changes of tax, terms,
  both options, previews, reruns and returns.
- The edges of prices, terms and years, time zones, odd text, and odd names in `issued/`.
- A history cut short at every byte, linked files, broken links, a full or closed output, agreements
  edited while a run waits, and 48 runs with a kill timed at random, followed by several at once.
- 20,000 customers in one run took 14 s. After ten years of monthly runs for 1,000 customers, with
  the folder in memory, the next run took 2 s.
