test "a record reads back as it was saved" (record: Record) {
  expect json.decode_saved<Record>(json.encode(record)) == record
}
