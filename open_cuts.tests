test "an ended cut leaves nothing behind" {
  var cuts = Cuts<Text>.new(1)
  names = List.filled_by(100, n => cuts.add([Selected { slot: Slot(n % 7), sources: [] }]))
  expect cuts.holds_on(0) == 15
  for cut in names { _ = cuts.end(cut) }
  expect cuts.open.is_empty() and cuts.holds.is_empty()
}
