// Reads the hand-edited file of agreements, whose format is in README.md. Anything that it isn't
// sure of is a mistake, since a guess would end up on an invoice.
import time { Date }
import unicode
import ./agreements {
  Book, Money, Party, Percent, Plan, Price, RateChange, Section, Tax, Terms, Thousandths, max_price,
}
import ./calendar { Frequency, InputDate }
import ./problem { Mistake }
import ./timeline { Action, Event, WrittenAgreement }

data WrittenTax { line: Int, tax: Tax }

// A `taxed` line. Its tax may be defined further down, so the name is looked up at the end.
data Taxed { line: Int, name: Text }

// `section` is the latest heading, since indentation means nothing.
type Parser {
  line: Int = 0,
  section: Section = :top,
  firm: Party? = none,
  currency: Text? = none,
  customers: Map<Text, Party> = Map(),
  agreement_ids: Set<(Text, Text)> = Set(),
  agreements: List<WrittenAgreement> = [],
  taxes: Map<Text, WrittenTax> = Map(),
  taxed: Map<Section, Taxed> = Map(),
  terms: Map<Section, Terms> = Map(),
  payment_details: List<Text> = [],
}

pub fn parse(text: Str) -> Book {
  var parser = Parser {}
  for index, line in text.trim_prefix("\u{feff}").lines() {
    parser.line = index + 1
    parser.read_line(line)
  }

  firm = parser.firm else fail Mistake { line: none, message: "it needs a line `firm NAME`" }
  currency = parser.currency
    else fail Mistake { line: none, message: "it needs a line such as `currency EUR`" }
  parser.check_taxes()
  built = parser.agreements.map(each => timeline.build_agreement(each, parser.tax_for(each)))
  Book {
    firm,
    currency,
    customers: parser.customers,
    agreements: built,
    terms: parser.terms,
    payment_details: parser.payment_details,
  }
}

fn Parser.mistake(self, message: Str) -> Mistake { Mistake { line: @line, message } }

fn Parser.read_line(edit self, line: Str) {
  // A comment is checked too, since a lone carriage return in it would hide the lines after it.
  for char in line.chars {
    if char != '\t' and char.is_unsafe_to_print() { fail @mistake("it has a control character") }
  }

  words = unicode.words(line)
  keyword = words.first() else return
  if keyword.starts_with("#") { return }

  // A # inside a line only begins a comment if it stands alone, so that "Suite #4" is an address.
  // What follows it in "Suite # 4" may be part of the address, or a remark that mustn't be printed.
  comment = words.find("#")
  if comment is not none and keyword is "firm" | "customer" | "address" | "pay" {
    place = if keyword == "pay" { "payment details" } else { "a name or an address" }
    fail @mistake(
      "a lone # can't be in {place}, "
        + "so write `#4` with no space, or put the comment on a line of its own"
    )
  }

  rest = words[1..(comment else words.size)]
  match keyword {
    "firm" => @read_firm(rest)
    "currency" => @read_currency(rest)
    "customer" => @read_customer(rest)
    "address" => @read_address(rest)
    "terms" => @read_terms(rest)
    "pay" => @read_pay(rest)
    "agreement" => @read_agreement(rest)
    "tax" => @read_tax(rest)
    "taxed" => @read_taxed(rest)
    _ if keyword[0].is_digit() => @read_dated_line(@read_date(keyword), rest)
    else => fail @mistake(
      "expected firm, currency, customer, address, terms, pay, agreement, tax, taxed or a date"
    )
  }
}

fn Parser.read_firm(edit self, words: [Str]) {
  if words.is_empty() { fail @mistake("expected `firm NAME`") }
  if @firm is not none { fail @mistake("the firm is given twice") }
  @firm = Party { name: words.join(" ") }
  @section = :firm
}

fn Parser.read_currency(edit self, words: [Str]) {
  [currency] = words else fail @mistake("expected one word for the currency, such as EUR")
  if @currency is not none { fail @mistake("the currency is given twice") }
  @currency = currency
}

fn Parser.read_customer(edit self, words: [Str]) {
  [id, _, ..] = words else fail @mistake("expected `customer ID NAME`")
  if @customers.has(id) { fail @mistake("there's already a customer {id}") }
  @customers[id] = Party { name: words[1..].join(" ") }
  @section = :customer(id)
}

fn Parser.read_address(edit self, words: [Str]) {
  if words.is_empty() { fail @mistake("expected `address TEXT`") }
  match @section {
    :firm => {
      edit firm = @firm else panic("its heading has been read")
      firm.address.push(words.join(" "))
    }
    :customer(id) => @customers[id].address.push(words.join(" "))
    :top | :agreement(_, _) | :tax(_) =>
      fail @mistake("an address goes right under the firm or a customer")
  }
}

fn Parser.read_terms(edit self, words: [Str]) {
  // Nothing that an amount comes from is changed, and nor is the heading that later lines are
  // under.
  claim identical(self, Parser { ..old self, terms: @terms })

  [word] = words else fail @mistake("expected `terms DAYS`, such as `terms 30`")
  days = read_days(word) else fail @mistake("{word} isn't a number of days from 0 to 365")
  owner: Text = match @section {
    :firm => "the firm"
    :customer(id) => id
    :top | :agreement(_, _) | :tax(_) =>
      fail @mistake("`terms` goes right under the firm or a customer")
  }

  if @terms.has(@section) { fail @mistake("{owner} already has terms") }
  @terms[@section] = days
}

fn Parser.read_pay(edit self, words: [Str]) {
  claim identical(self, Parser { ..old self, payment_details: @payment_details })

  if words.is_empty() { fail @mistake("expected `pay TEXT`") }
  if @section is not :firm { fail @mistake("`pay` goes under the firm") }
  @payment_details.push(words.join(" "))
}

fn Parser.read_agreement(edit self, words: [Str]) {
  customer = match @section {
    :customer(id) | :agreement(id, _) => copy id
    :top | :firm | :tax(_) => fail @mistake("an agreement goes under a customer")
  }

  renewal: InputDate? = match words {
    [_, _] => none
    [_, _, "renewing", date] => @read_date(date)
    else => fail @mistake("expected `agreement ID FREQUENCY`, and perhaps then `renewing DATE`")
  }

  id = words[0]
  frequency = Frequency.from_name(words[1])
    else fail @mistake("expected monthly, quarterly or yearly, and not {words[1]}")
  if not @agreement_ids.add((customer, id)) {
    fail @mistake("{customer} already has an agreement {id}")
  }

  @agreements.push(WrittenAgreement { line: @line, customer, id, frequency, renewal })
  @section = :agreement(customer, id)
}

fn Parser.read_tax(edit self, words: [Str]) {
  [name] = words else fail @mistake("expected `tax NAME`, with one word for the name")
  if @taxes.has(name) { fail @mistake("there's already a tax {name}") }
  @taxes[name] = WrittenTax { line: @line, tax: Tax { name } }
  @section = :tax(name)
}

fn Parser.read_taxed(edit self, words: [Str]) {
  [name] = words else fail @mistake("expected `taxed NAME`, with one word for the name")
  if @section is :top | :tax(_) {
    fail @mistake("`taxed` goes under the firm, a customer or an agreement")
  }

  // There it could be meant for the agreement or for the whole customer.
  if @section is :agreement(_, _) and not @agreements[@agreements.size - 1].events.is_empty() {
    fail @mistake(
      "`taxed` can't follow an agreement's dated lines, so move it above the customer's first "
        + "agreement, or above this agreement's dated lines"
    )
  }

  if @taxed.get(@section) is some(first) {
    fail @mistake("this heading already has a `taxed`, on line {first.line}")
  }

  @taxed[@section] = Taxed { line: @line, name }
}

fn Parser.read_dated_line(edit self, date: InputDate, words: [Str]) {
  match @section {
    :tax(name) => @read_rate(name, date, words)
    _ if words is ["rate", ..] => fail @mistake("a rate goes under a tax")
    :agreement(_, _) => @read_event(date, words)
    :top | :firm | :customer(_) => fail @mistake("a dated line goes under an agreement")
  }
}

fn Parser.read_rate(edit self, name: Str, date: InputDate, words: [Str]) {
  ["rate", word] = words else fail @mistake("under a tax, expected `DATE rate PERCENT`")
  percent = read_percent(word)
    else fail @mistake("{word} isn't a rate from 0 to 100, with at most three decimals")
  if @taxes[name].tax.changes.any(change => change.date == date) {
    fail @mistake("{name} already has a rate from {date}")
  }

  @taxes[name].tax.changes.push(RateChange { date, percent })
}

fn Parser.read_event(edit self, date: InputDate, words: [Str]) {
  action: Action = match words {
    ["start", ..] => :start(@read_plan(words[1..]))
    ["change", ..] => :change(@read_plan(words[1..]))
    ["pause"] => :pause
    ["resume"] => :resume
    ["cancel"] => :cancel
    else => fail @mistake(
      "expected `start PLAN at PRICE`, `change PLAN at PRICE`, `pause`, `resume` or `cancel`"
    )
  }

  @agreements[@agreements.size - 1].events.push(Event { line: @line, date, action })
}

fn Parser.read_date(self, word: Str) -> InputDate {
  date = Date.parse(word) else fail @mistake("{word} isn't a date, such as 2026-01-31")
  InputDate.of(date) else fail @mistake("a year has to be from 0001 to 9998")
}

// The word "at" keeps a price such as "1 200" from being read as part of a name and a smaller
// price.
fn Parser.read_plan(self, words: [Str]) -> Plan {
  // The harm to rule out: a line gives two prices, and one of them is charged.
  claim if succeeds {
    every i in 1..words.size {
      if words[i - 1] == "at" and read_price(words[i]) is some(given) {
        i == words.size - 1 and result.price == given
      }
    }
  }

  if words.size < 3 or words[words.size - 2] != "at" {
    fail @mistake("expected a plan and its price, such as `Basic hosting at 100.00`")
  }

  word = words[words.size - 1]
  price = read_price(word) else fail @mistake("{word} isn't a price from 0.00 to {max_price}")
  name = words[..words.size - 2]
  for i in 1..name.size {
    if name[i - 1] == "at" and could_be_price(name[i]) {
      fail @mistake(
        "a plan's name can't have `at {name[i]}`, since that could be its price, so reword the "
          + "name, begin a comment with a lone #, or give each date a line of its own"
      )
    }
  }

  Plan { name: name.join(" "), price }
}

// A price such as ".50" doesn't begin with a digit.
fn could_be_price(word: Str) -> Bool { word[0].is_digit() or read_price(word) is not none }

fn read_days(word: Str) -> Terms? { Terms.of(try word.parse_digits(10)) }

fn read_price(word: Str) -> Price? { Price.of(try read_decimal<Money>(word)) }

fn read_percent(word: Str) -> Percent? { Percent.of(try read_decimal<Thousandths>(word)) }

// This refuses exponents, and spare zeros, since a price of "1.200" is 1200 to some people.
fn read_decimal<D: Decimal>(word: Str) -> D? {
  (_, fraction) = word.cut('.')
  if fraction is some(digits) and digits.size > D.places { return none }
  if not word.bytes.all(byte => byte.is_digit() or byte == '.') { return none }
  D.read(word)
}

fn Parser.check_taxes(self) {
  for name, written in @taxes {
    if written.tax.changes.is_empty() {
      fail Mistake { line: written.line, message: "{name} needs a line `DATE rate PERCENT`" }
    }
  }

  for _, taxed in @taxed {
    if not @taxes.has(taxed.name) {
      fail Mistake { line: taxed.line, message: "there's no tax {taxed.name}" }
    }
  }
}

fn Parser.tax_for(self, written: WrittenAgreement) -> Tax? {
  if @taxes.is_empty() { return none }
  taxed = @taxed.get(:agreement(written.customer, written.id))
    else @taxed.get(:customer(written.customer))
    else @taxed.get(:firm)
    else fail Mistake {
      line: written.line,
      message: "the agreement, its customer or the firm needs a line `taxed NAME`",
    }

  @taxes[taxed.name].tax
}
