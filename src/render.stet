// Lays documents out as plain text.
import time { Date }
import unicode
import ./agreements { Money, Party }
import ./explain { days, money, tax_rate }
import ./history { Document, Kind }
import ./tax_rows { Row }

const width = 72

// This is both what a preview shows and what the document's file holds. Each run compares the old
// files with this, so a new layout may only apply to new documents.
pub fn document(document: Document) -> Text {
  var text = columns("{document.kind.title} {document.label()}", "{document.date}")
  text.add("\n{party("From:", document.firm)}{party("To:", document.recipient)}")
  text.add("Ref:  {document.customer}\n\n")
  for line in document.lines {
    text.add(columns("{line.agreement}, {days(line.period)}", money(line.amount)))
    for reason in line.reasons { text.add("    {reason}\n") }
    if line.tax is some(tax) { text.add("    {tax_rate(tax.rate)}: {money(tax.amount)}\n") }
  }

  text.add("\n")
  if document.lines.any(line => line.tax is not none) {
    text.add(columns("Subtotal", money(document.subtotal())))
    for row in tax_rows.of_document(document) { text.add(tax_row(row)) }
  }

  label = match document.kind {
    :invoice => "Total due"
    :credit_note => "Total credited"
  }

  text.add(columns(label, "{document.currency} {money(document.total())}"))
  text + payment(document)
}

// Returns the paragraph below the total, or nothing if it would be empty.
fn payment(document: Document) -> Text {
  var text = ""
  if document.due_date is some(date) { text.add("Payment is due by {date}.\n") }
  if document.payment_details is some(lines) { text.add(labeled("Pay:", lines)) }
  if text.is_empty() { "" } else { "\n{text}" }
}

pub fn tax_return(documents: [Document], from: Date, to: Date) -> Text {
  first = documents.first_where(each => tax_rows.is_dated_in(each, from, to))
    else return "No documents from {from} to {to}.\n"

  rows = tax_rows.for_return(documents, from, to)
  total = rows.sum(row => row.amounts.tax)
  rows.map(tax_row).join("") + columns("Total tax", "{first.currency} {money(total)}")
}

fn tax_row(row: Row) -> Text {
  name = row.rate.map(tax_rate) else "No tax"
  columns("{name} on {money(row.amounts.cost)}", money(row.amounts.tax))
}

pub fn preview(drafts: [Document], today: Date) -> Text {
  if drafts.is_empty() { return nothing_to_issue(today) }

  var text = ""
  for draft in drafts { text.add("{document(draft)}{"-".repeat(width)}\n") }
  text + "Would issue {summary(drafts)}.\nThis is a preview, and nothing has been issued.\n"
}

// Has a line for each file that a run is about to write.
pub fn listing(missing_files: [Text], new_documents: [Document]) -> Text {
  var text = ""
  for name in missing_files { text.add("Writing issued/{name}, which is missing.\n") }
  for each in new_documents {
    text.add(columns("{each.label()}  {each.recipient.name}", money(each.total())))
  }

  text
}

pub fn issued(documents: [Document], today: Date) -> Text {
  if documents.is_empty() { return nothing_to_issue(today) }

  "Issued {summary(documents)}. The files are in issued/.\n"
}

fn nothing_to_issue(today: Date) -> Text { "Nothing to issue through {today}.\n" }

// Returns words such as "2 invoices for EUR 60.00 and 1 credit note for EUR 5.00".
fn summary(documents: [Document]) -> Text {
  var parts = List<Text>()
  for kind in Kind.all {
    of_kind = documents.filter(each => each.kind == kind)
    first = of_kind.first() else continue
    noun = kind.title.lower_ascii()
    total = money(of_kind.sum(each => each.total()))
    parts.push("{of_kind.size.with_noun(noun, "{noun}s")} for {first.currency} {total}")
  }

  parts.join(" and ")
}

fn party(label: Str, party: Party) -> Text { labeled(label, [party.name] + party.address) }

// Indents the lines, and puts the label in front of the first.
fn labeled(label: Str, lines: [Text]) -> Text { "{label.pad_end(6)}{lines.join("\n      ")}\n" }

// Makes a line with text at both margins. If they don't fit, the line is longer.
fn columns(left: Str, right: Str) -> Text {
  gap = max(width - unicode.display_width(left) - unicode.display_width(right), 2)
  "{left}{" ".repeat(gap)}{right}\n"
}
