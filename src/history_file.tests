// This is the kind of file that firms already have, so later versions have to go on reading it.
const sample = """
  \{"checksum": 1454011463, "documents": [
    \{"kind": "invoice", "number": 1, "date": "2020-04-01", "currency": "EUR",
     "firm": \{"name": "Northwind", "address": ["1 Quay Street"]},
     "customer": "acme", "recipient": \{"name": "Åcme \\"北\\" Ltd", "address": []},
     "lines": [\{"agreement": "web", "period": \{"from": "2020-04-01", "until": "2020-05-01"},
                "amount": 30.00, "reasons": ["Basic at 30.00, for the whole period"]}]},
    \{"kind": "credit_note", "number": 1, "date": "2020-04-22", "currency": "EUR",
     "firm": \{"name": "Northwind", "address": ["1 Quay Street"]},
     "customer": "acme", "recipient": \{"name": "Åcme \\"北\\" Ltd", "address": []},
     "lines": [\{"agreement": "web", "period": \{"from": "2020-04-01", "until": "2020-05-01"},
                "amount": 10.00,
                "reasons": ["Basic at 30.00, for 20 of 30 days (2020-04-01 to 2020-04-20)",
                            "Cancelled, for 10 of 30 days (2020-04-21 to 2020-04-30)",
                            "By the day, the period costs 20.00",
                            "Already invoiced 30.00 on INV-000001"]}]}]}
  """

test "a saved history is read, whatever its line endings, and with or without a checksum" {
  text = each(sample, sample.replace("\n", "\r\n"), sample.replace(`"checksum": 1454011463,`, ""))
  expect decode(text).documents.map(document => "{document.label()} {document.total()}")
    == ["INV-000001 30.00", "CRN-000001 10.00"]
}

test "a history with a damaged byte is refused, unless it still means the same" {
  intact = decode(sample).documents
  for at in 0..sample.size {
    for bit in 0..8 {
      var bytes = copy sample.bytes
      bytes[at] ^= u8(1) << bit
      history = decode(bytes) catch _ { continue }
      expect history.documents == intact
    }
  }
}

test "a history reads back as it was saved" (documents: List<Document>) {
  var history = History.new()
  for document in documents {
    history.add(Document { ..document, number: history.next_number(document.kind) })
  }

  expect decode(encode(history)).documents == history.documents
}
