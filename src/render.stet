// Lays documents out as plain text.
import unicode
import ./agreements { Money, Party }
import ./explain { days, money }
import ./history { Document }

const width = 72

// This is both what a preview shows and what the document's file holds.
pub fn document(document: Document) -> Text {
  var text = columns("{document.kind.title} {document.label()}", "{document.date}")
  text.add("\n{party("From:", document.firm)}{party("To:", document.recipient)}")
  text.add("Ref:  {document.customer}\n\n")
  for line in document.lines {
    text.add(columns("{line.agreement}, {days(line.period)}", money(line.amount)))
    for reason in line.reasons { text.add("    {reason}\n") }
  }

  label = match document.kind {
    :invoice => "Total due"
    :credit_note => "Total credited"
  }

  text + "\n" + columns(label, "{document.currency} {money(document.total())}")
}

fn party(label: Str, party: Party) -> Text {
  var text = "{label.pad_end(6)}{party.name}\n"
  for line in party.address { text.add("      {line}\n") }
  text
}

// Makes a line with text at both margins. If they don't fit, the line is longer.
fn columns(left: Str, right: Str) -> Text {
  gap = max(width - unicode.display_width(left) - unicode.display_width(right), 2)
  "{left}{" ".repeat(gap)}{right}\n"
}
