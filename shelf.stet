// Holds the items of many small containers in one allocation, while a trim builds them again.
//
// The runtime only gets a page of memory back when nothing on it is in use. If containers were
// shrunk one at a time, each would leave a hole among its neighbors and take new room elsewhere. So
// a trim shelves them all, drops them all, and only then makes the new ones.

pub type Shelf<T: Owned + Copy> {
  items: List<T> = [],
  spans: List<Span> = [],
  pub readonly lists: ProofOnly<List<List<T>>> = proof_only([]),
}
  claim @spans.size == @lists.size and every at, span in @spans {
    span.start <= span.end <= @items.size and identical(@items[span.start..span.end], @lists[at])
  }

data Span { start: Size, end: Size }

pub fn Shelf.new() -> Shelf<T> {
  claim result.lists.is_empty()

  Shelf {}
}

pub fn Shelf.item_count(self) -> Size { @items.size }

pub fn Shelf.put(edit self, list: [T]) {
  claim never panics
  claim identical(@lists, old @lists + [list])

  start = @items.size
  @items.extend(list)
  @spans.push(Span { start, end: @items.size })
  @lists = proof_only(@lists + [list])
}

pub fn Shelf.get(self, at: Size) -> [T] {
  proved require at < @lists.size
  claim never panics
  claim identical(result, @lists[at])

  @items[@spans[at].start..@spans[at].end]
}
