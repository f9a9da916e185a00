# Reviews

## 2027-01-07, after due dates and payment details
One bug, which needs an unusual setup. With well-formed agreements in one folder, no amount, tax,
due date or number was wrong.

### Bug: two runs that reach one history through a link use a number twice
Two folders share `history.json` by a link, and each has its own `issued/`. Taking turns works, but
running at once doesn't:

```sh
mkdir a b
printf 'firm F\ncurrency EUR\ncustomer a A\nagreement w monthly\n2026-01-01 start Basic at 30\n' \
  > a/agreements.txt
(cd a; invoices issue --today 2026-01-01)
ln -s ../a/agreements.txt ../a/history.json b/
(cd a; invoices issue --today 2026-02-01) & (cd b; invoices issue --today 2026-03-01) & wait
```

- **Right:** February is invoiced once, and each number is used once, by rules 2, 3 and 6 in
  NOTES.md and "A second `issue` waits for the first". Refusing the link would do too.
- **Seen, in 24 of 40 tries on one machine:** both runs issue an INV-000002 and exit with 0. The one
  in `a` is for 30.00 and the one in `b` for 60.00, and both bill February. The history keeps only
  one of them. From then on, the other folder is refused, since its file "doesn't match
  history.json". If the runs have the same date, both say that they issued the same invoice.
- It didn't happen in 20 tries with `issued/` linked too.

### For the owner to decide
Each of these follows README.md or NOTES.md. Each was tried, and gave no warning.

1. **A remark after a price can become the price.** `2026-01-01 start Basic at 30.00 #was at 25.00`
   invoices 25.00, for a plan called "Basic at 30.00 #was". A `#` that touches a word isn't a
   comment, and the last `at` wins. Two dated lines that are joined into one go the same way. Refuse
   a plan whose name has `at PRICE` in it? Also, `customer a Acme #late payer` prints the remark.
2. **A line can belong to another heading than it seems to.** A `taxed Export` below a customer's
   two agreements, indented as the customer's, covers only the second, and the first gets the firm's
   VAT. A `terms 30` after a `currency` line that's below a customer is that customer's alone.
3. **An earlier `--today` changes a return that may have been filed.** On 2027-01-07,
   `issue --today 2026-03-31` went ahead, since no document was later. It raised the tax for 2026's
   first quarter from 20.00 to 60.00, with an invoice that was due by 2026-04-30. It needed no
   `--allow-old`, since age counts from the run's date.
4. **A run without the history starts over.** A copy of `agreements.txt` in another folder issued a
   second INV-000001, for periods already billed. An old backup of the history reuses numbers too,
   once the files have been moved out of `issued/`. In a folder with no history, `tax` says
   `No documents` and succeeds, which looks like a nil return.
5. **Some mistyped years get past the 180 days.** A yearly start of 2025-01-05, meant as 2026,
   invoices two years on 2026-01-06. A first rate dated 2062, meant as 2026, invoices with no tax.
6. **Agreements that are cut short can still be read.** With a last line `… at 300.00` cut to
   `… at 30`, the next run credited 810.00 of the 900.00 billed.
7. **Any history is trusted once its checksum line is deleted.** With 30.00 changed to 3.00 there,
   and the invoice's file gone, another 27.00 was invoiced.
8. **Changing a customer's tax inside a period can add a cent.** By README.md's advice there are
   then two agreements, and each is rounded. April at 9.99, split on the 16th, costs 10.00.

### Also tried, with nothing found
- 10,000 runs over random edits, against a separate day-by-day model that read only the printed
  documents. It had month ends, leap days, ties, pauses, removed agreements, changes of tax, terms,
  both options, previews, reruns and returns.
- The edges of prices, terms and years, time zones, odd text, and odd names in `issued/`.
- A history cut short at every byte, linked files, broken links, a full or closed output, agreements
  edited while a run waits, and 48 runs with a kill timed at random, followed by several at once.
- 20,000 customers in one run took 14 s. After ten years of monthly runs for 1,000 customers, with
  the folder in memory, the next run took 2 s.
