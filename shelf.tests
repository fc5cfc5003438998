test "a shelf gives back each list that was put on it" (lists: List<List<u8>>) {
  var shelf = Shelf<u8>.new()
  for list in lists { shelf.put(list) }
  for at, list in lists { expect shelf.get(at) == list }
}
