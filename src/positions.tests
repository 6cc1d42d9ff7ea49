import ./samples { opened }

test "a distance follows the bore of each section" {
  found = spans(opened(jet_liters: 150))
  expect found.map(span => (span.batch, span.mixed_with.size, span.head.liters, span.head.meters))
    == [(2, 0, 130, 1600), (2, 1, 150, 2000), (1, 0, 300, 5000)]
}

test "the spans cover the line from end to end, and each batch has its opening volume" {
  liters = each(1..300)
  found = spans(opened(jet_liters: liters))
  var reached = Point { liters: 0, meters: 0 }
  for span in found {
    expect span.tail == reached and span.head.liters == reached.liters + span.liters
    reached = span.head
  }

  expect reached == Point { liters: 300, meters: 5000 }
  expect found.filter(span => span.batch == 2).sum(span => span.liters) == liters
}
