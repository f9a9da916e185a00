// Reads a document back from its text, as the customer would. It calls none of the program's code.
import time { Date }

// An amount is in cents, and is negative on a credit note. Both `first` and `last` are included.
pub data Item {
  agreement: Text,
  first: Date,
  last: Date,
  amount: Int,
  reasons: List<Text> = [],
  rate: TaxRate? = none,
  tax: Int = 0,
}

// A tax's name, and its rate in thousandths of a percent.
pub data TaxRate { name: Text, thousandths: Int }

// `foot` has the lines between the items and the total, and `closing` those of any last paragraph.
pub data Printed {
  label: Text,
  date: Date,
  customer: Text,
  items: List<Item>,
  foot: List<Text>,
  total: Int,
  closing: List<Text>,
}

pub data TaxRow { rate: TaxRate?, amount: Int, tax: Int }

pub fn read_cents(word: Str) -> Int {
  (whole, some(cents)) = word.cut('.') else panic("{word} has no cents")
  if cents.size != 2 { panic("{word} doesn't have two decimal places") }
  "{whole.replace(",", "")}{cents}".to_int() else panic("{word} isn't an amount")
}

fn read_date(word: Str) -> Date { Date.parse(word) else panic("{word} isn't a date") }

fn read_tax_rate(text: Str) -> TaxRate? {
  if text is "none" | "No tax" { return none }
  [name, "at", percent] = text.words().list() else panic("{text} isn't a tax")
  (whole, fraction) = (percent.strip_suffix("%") else panic("{text} has no %")).cut('.')
  if fraction is some(digits) { expect not digits.is_empty() and not digits.ends_with("0") }
  thousandths = "{whole}{(fraction else "").pad_end(3, '0')}".to_int() else panic("not a rate")
  TaxRate { name, thousandths }
}

pub fn read_tax_row(line: Str) -> TaxRow {
  (rate, some(rest)) = line.cut_text(" on ") else panic("{line} isn't a row")
  [amount, tax] = rest.words().list() else panic("{line} doesn't have two amounts")
  TaxRow { rate: read_tax_rate(rate), amount: read_cents(amount), tax: read_cents(tax) }
}

pub fn read_document(text: Str) -> Printed {
  paragraphs = text.split_text("\n\n")
  [heading, parties, body, foot, ..] = paragraphs else panic("it has four paragraphs")
  closing: List<Text> = match paragraphs[4..] {
    [] => []
    [last] if not last.is_empty() => last.lines().map(line => copy line)
    else => panic("only one paragraph may follow the total")
  }

  (sign, label, date) = match heading.words().list() {
    ["Invoice", number, day] if number.starts_with("INV-") => (1, number, day)
    ["Credit", "note", number, day] if number.starts_with("CRN-") => (-1, number, day)
    else => panic("{heading} isn't a heading")
  }

  var items = List<Item>()
  for line in body.lines() {
    if line.strip_prefix("    ") is some(reason) {
      edit item = items[items.size - 1]
      expect item.rate is none  // Nothing follows a line's tax.
      if reason.cut_text(": ") is (rate, some(tax)) {
        item.rate = read_tax_rate(rate)
        item.tax = sign * read_cents(tax)
      } else {
        item.reasons.push(reason)
      }

      continue
    }

    [agreement, first, "to", last, amount] = line.words().list() else panic("{line} isn't an item")
    items.push(Item {
      agreement: agreement.trim_suffix(","),
      first: read_date(first),
      last: read_date(last),
      amount: sign * read_cents(amount),
    })
  }

  foot_lines = foot.lines()
  Printed {
    label,
    date: read_date(date),
    customer: last_word(parties),
    items,
    foot: foot_lines[..foot_lines.size - 1].map(line => copy line),
    total: sign * read_cents(last_word(foot)),
    closing,
  }
}

// What a day is called in an explanation, and the price that applies on it.
pub data DayPlan { name: Text, price: Int = 0 }

// `plans` has each day of the period, and is empty if it's said not to be due. `earlier` has the
// label and the amount of each document that's said to have billed it.
pub data Explanation { plans: List<DayPlan> = [], cost: Int, earlier: List<(Text, Int)> }

const tax_change_prefix = "Its tax has changed from "

// Returns the old tax and the new one, if the line says that it has changed.
pub fn Item.tax_change(self) -> (TaxRate?, TaxRate?)? {
  reason = try @reasons.first_where(reason => reason.starts_with(tax_change_prefix))
  (was, some(now)) = reason.trim_prefix(tax_change_prefix).cut_text(" to ") else panic("no new tax")
  (read_tax_rate(was), read_tax_rate(now))
}

// Fails the test unless the days that are listed make up the period.
pub fn Item.explanation(self) -> Explanation {
  length = time.days_between(@first, @last) + 1
  earlier_at = @reasons.find_where(reason => reason.starts_with("Already ")) else @reasons.size
  earlier = @reasons[earlier_at..].map(reason => read_earlier(reason))
  count = @reasons.find_where(reason => reason.starts_with(tax_change_prefix)) else earlier_at
  if count == 0 and @tax_change() is not none { return Explanation { cost: 0, earlier } }
  if count == 1 {
    if @reasons[0] == "No such period is due under the current agreements, so it costs 0.00" {
      return Explanation { cost: 0, earlier }
    }

    plan = read_day_plan(@reasons[0].strip_suffix(", for the whole period") else panic("not whole"))
    return Explanation { plans: List.filled(length, plan), cost: plan.price, earlier }
  }

  var plans = List<DayPlan>()
  for reason in @reasons[..count - 1] {
    (plan, some(rest)) = reason.cut_text(", for ") else panic("{reason} has no days")
    days = rest.cut(' ').0.to_int() else panic("{reason} has no number of days")
    (from, to) = (@date_of(plans.size), @date_of(plans.size + days - 1))
    expect days > 0
    expect rest == "{days} of {length} days ({if days == 1 { "{from}" } else { "{from} to {to}" }})"
    plans.grow_by(days, read_day_plan(plan))
  }

  expect plans.size == length
  cost = @reasons[count - 1].strip_prefix("By the day, the period costs ") else panic("no cost")
  Explanation { plans, cost: read_cents(cost), earlier }
}

fn Item.date_of(self, day: Int) -> Date { Date.from_day_number(@first.day_number() + day) }

fn read_day_plan(text: Str) -> DayPlan {
  (name, price) = text.cut_text(" at ")
  DayPlan { name, price: read_cents(price else "0.00") }
}

fn read_earlier(reason: Str) -> (Text, Int) {
  match reason.words().list() {
    ["Already", "invoiced", amount, "on", label] => (label, read_cents(amount))
    ["Already", "credited", amount, "on", label] => (label, -read_cents(amount))
    else => panic("{reason} doesn't name a document")
  }
}

fn last_word(text: Str) -> Str { text.words().last() else panic("the text is empty") }
