import bytes

// A standing as it was saved before a confirmed moment kept all of its answers.
type StandingV1 = asked | accepted(Report) | disputed(List<Report>) | confirmed(Answer)

data RowV1 is store.Row { standing: StandingV1 }
data Row is store.Row { standing: Standing }

fn read_back(saved: StandingV1) -> Standing {
  var row = List<u8>()
  bytes.write_row(RowV1 { standing: saved }, edit row)
  bytes.read_row<Row>(row)?.standing else panic("the row can't be read")
}

test "a moment that was saved with only its confirmed answer uses and lists that one" (
  answer: Answer,
) {
  standing = read_back(:confirmed(answer))
  expect standing.label() == "confirmed" and standing.in_use() == answer
  expect standing.answers() == [answer]
}

test "the other standings read as they were saved" (first: Report, second: Report) {
  expect read_back(:asked) == :asked
  expect read_back(:accepted(first)) == :accepted(first)
  expect read_back(:disputed([first, second])) == :disputed([first, second])
}
