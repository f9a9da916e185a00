// The invoices and credit notes that have been issued.
import time { Date }
import ./agreements { Money, Party, Price }
import ./calendar { Period }
import ./pricing { Account, Subject }
import ./taxes { Amounts, TaxRate }

pub table Kind | prefix: Str | title: Str {
  invoice      | "INV"       | "Invoice"
  credit_note  | "CRN"       | "Credit note"
}

// A line is never for nothing, and the kind of its document says which way the money goes.
pub type Amount = Price where it > 0

pub data LineTax { rate: TaxRate, amount: Price }

// `amount` is before tax. A `tax` that's none isn't saved, so a history from before there was tax
// still matches its checksum.
pub data Line {
  agreement: Text,
  period: Period,
  amount: Amount,
  reasons: List<Text>,
  tax: LineTax? = none,
}

pub fn Line.rate(self) -> TaxRate? { @tax?.rate }

pub fn Line.amounts(self) -> Amounts { Amounts { cost: @amount, tax: @tax?.amount else 0 } }

// A document holds all that it shows, so that no later edit of the agreements can change it.
// The last two fields are none if there's nothing to show. A none isn't saved, as an empty list
// would be, so a history from before there were those fields still matches its checksum.
pub data Document {
  kind: Kind,
  number: Int,
  date: Date,
  currency: Text,
  firm: Party,
  customer: Text,
  recipient: Party,
  lines: List<Line>,
  due_date: Date? = none,
  payment_details: List<Text>? = none,
}

pub fn Document.label(self) -> Text { "{@kind.prefix}-{@number.zero_pad(6)}" }

pub fn Document.subtotal(self) -> Money { @lines.sum(line => line.amount) }

pub fn Document.total(self) -> Money { @subtotal() + @lines.sum(line => line.amounts().tax) }

pub fn Document.subject_of(self, line: Line) -> Subject {
  Subject { customer: @customer, agreement: line.agreement, period: line.period }
}

pub fn Document.account_of(self, line: Line) -> Account {
  Account { subject: @subject_of(line), rate: line.rate() }
}

// Returns what amounts on this kind of document add to the customer's bill.
pub fn Kind.signed(self, amounts: Amounts) -> Amounts {
  match self {
    :invoice => amounts
    :credit_note => amounts.negated()
  }
}

// The documents are in the order in which they were issued.
pub type History {
  pub readonly documents: List<Document> = [],
  invoice_count: Int = 0,
  credit_note_count: Int = 0,
}
  // Each kind is numbered 1, 2, 3 and so on.
  claim every at, document in @documents {
    document.number == @documents[..at].count(earlier => earlier.kind == document.kind) + 1
  }
  claim @invoice_count == @documents.count(document => document.kind == :invoice)
  claim @credit_note_count == @documents.count(document => document.kind == :credit_note)
  // What's been issued never changes.
  claim every method { (old @documents).is_prefix_of(@documents) }

pub fn History.new() -> History { History {} }

pub fn History.next_number(self, kind: Kind) -> Int {
  match kind {
    :invoice => @invoice_count + 1
    :credit_note => @credit_note_count + 1
  }
}

pub fn History.add(edit self, take document: Document) {
  proved require document.number == @next_number(document.kind)
  claim @documents == old @documents + [old document]

  match document.kind {
    :invoice => @invoice_count += 1
    :credit_note => @credit_note_count += 1
  }

  @documents.push(document)
}
