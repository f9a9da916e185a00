// Compares the charges with the history, and makes the documents that close the gap.
import time { Date }
import ./agreements { Agreement, Book, Party, Price }
import ./calendar { InputDate }
import ./explain { Reasons }
import ./history { Amount, Document, History, Kind, Line, LineTax }
import ./pricing { Account, Charge, Scope, Subject, charged }
import ./taxes { Amounts, Part }

pub spec fn billed_by(document: Document, lines: [Line], scope: Scope) -> Int {
  lines.sum(line => {
    cents = scope.counts(document.account_of(line), line.amounts())
    if document.kind is :invoice { cents } else { -cents }
  })
}

// Invoices minus credit notes, in cents.
pub spec fn billed(documents: [Document], scope: Scope) -> Int {
  documents.sum(document => billed_by(document, document.lines, scope))
}

pub spec fn is_settled(charges: [Charge], documents: [Document]) -> Bool {
  every scope: Scope { billed(documents, scope) == charged(charges, scope) }
}

// A run only looks at the accounts, since each wider scope is a sum of those.
spec fn is_each_account_settled(charges: [Charge], documents: [Document]) -> Bool {
  every account: Account {
    every part: Part {
      billed(documents, :account(account, part)) == charged(charges, :account(account, part))
    }
  }
}

// Each due period has been billed just what the agreements say, and any other period nothing. So
// has its tax, and nothing stays billed under any other tax or rate.
pub spec fn is_up_to_date(documents: [Document], agreements: [Agreement], today: Date) -> Bool {
  every scope: Scope {
    if scope.only_subject() is some(subject) {
      billed(documents, scope) == pricing.amount_due(agreements, subject, scope, today)
    }
  }
}

// It has the run's date and the firm's currency, and goes from the firm to the customer it bills.
pub spec fn has_right_heading(document: Document, book: Book, today: Date) -> Bool {
  document.date == today
    and document.currency == book.currency
    and document.firm == book.firm
    and if book.customers.get(document.customer) is some(party) { document.recipient == party }
}

// An invoice is due its customer's terms after its own date, and has the firm's payment details.
// A credit note has neither.
pub spec fn has_right_payment(document: Document, book: Book) -> Bool {
  if document.kind is :credit_note {
    return document.due_date is none and document.payment_details is none
  }

  own_terms = book.terms.get(:customer(document.customer))
  firm_terms = book.terms.get(:firm)
  is_due_on_time = match document.due_date {
    none => own_terms is none and firm_terms is none
    some(due) => {
      days = due.day_number() - document.date.day_number()
      own_terms == days or (own_terms is none and firm_terms == days)
    }
  }

  is_due_on_time and match document.payment_details {
    none => book.payment_details.is_empty()
    some(lines) => not lines.is_empty() and lines == book.payment_details
  }
}

// Adds to the history what has to be issued for it to match the agreements.
pub fn catch_up(edit history: History, book: Book, today: InputDate) {
  claim (old history.documents).is_prefix_of(history.documents)
  claim if succeeds { is_up_to_date(history.documents, book.agreements, today) }
  claim if is_up_to_date(old history.documents, book.agreements, today) {
    succeeds and history.documents == old history.documents
  }

  claim every at in (old history.documents.size)..history.documents.size {
    has_right_heading(history.documents[at], book, today)
      and has_right_payment(history.documents[at], book)
  }

  charges = pricing.charges_through(book.agreements, today)
  settle(edit history, charges, book, today)
}

// What was billed for this period is so far from any price, or its tax from its rate, that no run
// can have issued it.
pub data ImpossibleTotal { subject: Subject }

// What's still to be invoiced to an account. It's negative if too much has been.
data Difference { account: Account, amounts: Amounts }

// An untaxed line has nowhere to keep any tax, so none may be owed on an untaxed account.
spec fn fits_lines(differences: [Difference]) -> Bool {
  every each in differences { each.account.rate is not none or each.amounts.tax == 0 }
}

spec fn owed(differences: [Difference], scope: Scope) -> Int {
  differences.sum(difference => scope.counts(difference.account, difference.amounts))
}

spec fn total_of(balances: Map<Account, Amounts>, scope: Scope) -> Int {
  balances.entry_list().sum(entry => scope.counts(entry.key, entry.value))
}

// Adds to the history what has to be issued: for each customer, at most one invoice and one credit
// note, with a line for each period that's wrong.
fn settle(edit history: History, charges: [Charge], book: Book, today: InputDate) {
  claim (old history.documents).is_prefix_of(history.documents)
  claim if succeeds { is_settled(charges, history.documents) }

  // With the claim above, this says that a rerun issues nothing.
  claim if is_each_account_settled(charges, old history.documents) {
    succeeds and history.documents == old history.documents
  }

  claim every at in (old history.documents.size)..history.documents.size {
    has_right_heading(history.documents[at], book, today)
      and has_right_payment(history.documents[at], book)
  }

  differences = find_differences(charges, history.documents)
  accounts = differences.map(difference => copy difference.account)
  reasons = Reasons(accounts, charges, history.documents)
  groups = differences.group_by(document_key)
  prove every scope: Scope {
    owed_in(groups.entry_list(), scope) == owed(differences, scope)
  } by {
    sum_by_groups(
      differences,
      document_key,
      groups,
      difference => scope.counts(difference.account, difference.amounts),
    )
  }

  for at, group in groups.entry_list() {
    invariant every scope: Scope {
      billed(history.documents, scope)
        == billed(old history.documents, scope) + owed_in(groups.entry_list()[..at], scope)
    }

    (customer, kind) = group.key
    history.add(next_document(history, customer, kind, group.value, reasons, book, today))
  }
}

// The harm to rule out: crediting a customer more than they were invoiced, even for one period,
// or crediting tax under a name or a rate at which it wasn't invoiced.
pub proof fn credits_never_exceed_invoices(charges: [Charge], documents: [Document], scope: Scope) {
  require is_settled(charges, documents)
  claim billed(documents, scope) >= 0
}

// The other claims add up lines, but what a customer pays is the total.
pub proof fn total_is_what_is_billed(document: Document) {
  claim if document.total() returns total {
    billed_by(document, document.lines, :customer(document.customer, :cost))
        + billed_by(document, document.lines, :customer(document.customer, :tax))
      == if document.kind is :invoice { total.units } else { -total.units }
  }
}

fn next_document(
  history: History,
  customer: Str,
  kind: Kind,
  differences: [Difference],
  reasons: Reasons,
  book: Book,
  today: InputDate,
) -> Document {
  proved require every difference in differences {
    difference.account.subject.customer == customer and kind_for(difference) == kind
  }

  proved require fits_lines(differences)

  claim if succeeds {
    result.kind == kind and result.number == history.next_number(kind)
  }

  claim if succeeds {
    every scope: Scope {
      billed_by(result, result.lines, scope) == owed(differences, scope)
    }
  }

  claim if succeeds {
    has_right_heading(result, book, today) and has_right_payment(result, book)
  }

  var document = Document {
    kind,
    number: history.next_number(kind),
    date: today,
    currency: book.currency,
    firm: book.firm,
    customer,
    recipient: recipient(customer, book, history),
    lines: [],
  }

  if kind is :invoice {
    document.due_date = due_date(customer, book, today)
    if not book.payment_details.is_empty() { document.payment_details = book.payment_details }
  }

  for at, difference in differences {
    invariant every scope: Scope {
      billed_by(document, document.lines, scope) == owed(differences[..at], scope)
    }

    document.lines.push(line_for(difference, kind, reasons))
  }

  document
}

// A greater cost never has less tax, so in a sound history the two differ in the same direction.
fn line_for(difference: Difference, kind: Kind, reasons: Reasons) -> Line {
  Account { subject, rate } = difference.account
  amounts = kind.signed(difference.amounts)
  amount = Amount.of(amounts.cost) else fail ImpossibleTotal { subject }
  tax = Price.of(amounts.tax) else fail ImpossibleTotal { subject }
  Line {
    agreement: subject.agreement,
    period: subject.period,
    amount,
    reasons: reasons.for_line(difference.account),
    tax: rate.map(known => LineTax { rate: known, amount: tax }),
  }
}

fn find_differences(charges: [Charge], documents: [Document]) -> List<Difference> {
  claim every scope: Scope {
    owed(result, scope) == charged(charges, scope) - billed(documents, scope)
  }

  claim if is_each_account_settled(charges, documents) { result.is_empty() }
  claim fits_lines(result)

  balances = find_balances(charges, documents)

  // A Map has each key once, so the total for one account is its entry.
  prove every account, amounts in balances {
    every part: Part {
      total_of(balances, :account(account, part)) == amounts.cents(part)
    }
  }

  prove every account, amounts in balances { account.rate is not none or amounts.tax == 0 } by {
    untaxed_has_no_tax(account, charges, documents)
  }

  balances.entry_list()
    .filter(entry => entry.value != Amounts {})
    .map(entry => Difference { account: entry.key, amounts: entry.value })
}

proof fn untaxed_has_no_tax(account: Account, charges: [Charge], documents: [Document]) {
  claim if account.rate is none {
    charged(charges, :account(account, :tax)) == 0
      and billed(documents, :account(account, :tax)) == 0
  }
}

// Returns each account's charge, less what has been billed to it.
fn find_balances(charges: [Charge], documents: [Document]) -> Map<Account, Amounts> {
  claim every scope: Scope {
    total_of(result, scope) == charged(charges, scope) - billed(documents, scope)
  }

  var balances = Map<Account, Amounts>()
  for at, charge in charges {
    invariant every scope: Scope { total_of(balances, scope) == charged(charges[..at], scope) }

    add_to(edit balances, charge.account(), charge.amounts())
  }

  for at, document in documents {
    invariant every scope: Scope {
      total_of(balances, scope) == charged(charges, scope) - billed(documents[..at], scope)
    }

    deduct(edit balances, document)
  }

  balances
}

fn deduct(edit balances: Map<Account, Amounts>, document: Document) {
  claim every scope: Scope {
    total_of(balances, scope)
      == total_of(old balances, scope) - billed_by(document, document.lines, scope)
  }

  for at, line in document.lines {
    invariant every scope: Scope {
      total_of(balances, scope)
        == total_of(old balances, scope) - billed_by(document, document.lines[..at], scope)
    }

    add_to(edit balances, document.account_of(line), document.kind.signed(line.amounts()).negated())
  }
}

fn add_to(edit balances: Map<Account, Amounts>, account: Account, amounts: Amounts) {
  claim every scope: Scope {
    total_of(balances, scope) == total_of(old balances, scope) + scope.counts(account, amounts)
  }

  balances.get_or_insert(account, Amounts {}).add(amounts)
}

spec fn owed_in(groups: [MapEntry<(Text, Kind), List<Difference>>], scope: Scope) -> Int {
  groups.sum(group => owed(group.value, scope))
}

// Differences with the same key share a document.
fn document_key(difference: Difference) -> (Text, Kind) {
  (difference.account.subject.customer, kind_for(difference))
}

fn kind_for(difference: Difference) -> Kind {
  if difference.amounts.cost > 0 { :invoice } else { :credit_note }
}

fn due_date(customer: Str, book: Book, today: InputDate) -> Date? {
  claim never panics

  terms = try (book.terms.get(:customer(customer)) else book.terms.get(:firm))
  today.plus_days(terms) else panic("a year after any InputDate is still in the calendar")
}

// A customer who's gone from the agreements is credited at their last known address.
fn recipient(customer: Str, book: Book, history: History) -> Party {
  book.customers.get(customer)
    else history.documents.last_where(document => document.customer == customer)?.recipient
    else panic("a difference comes from a charge or from a document")
}
