// A stack that never copies more than one chunk to make room, where a List would copy all that it
// has. Freeing an object adds to several of these, and mustn't stall however tall they've become.

const chunk_size = 4096

pub type Pile<T: Owned> {
  full: List<List<T>> = [],
  top: List<T> = [],
  pub readonly items: ProofOnly<List<T>> = proof_only([]),
}
  claim identical(@items, @full.flat_map(chunk => chunk) + @top)
  claim every chunk in @full { not chunk.is_empty() }

pub fn Pile.new() -> Pile<T> {
  claim result.items.is_empty()

  Pile {}
}

pub inline fn Pile.push(edit self, take item: T) {
  claim never panics
  claim identical(@items, old @items + [old item])

  if @top.size == chunk_size { @full.push(@top.take()) }
  @items = proof_only(@items + [item])
  @top.push(item)
}

pub inline fn Pile.pop(edit self) -> T? {
  claim never panics
  claim if result is some(item) {
    identical(old @items, @items + [item])
  } else {
    identical(self, old self) and @items.is_empty()
  }

  if @top.is_empty() { @top = try @full.pop() }
  @items = proof_only(@items[..@items.size - 1])
  @top.pop()
}

// Empties the pile, and returns its items with the top one last.
pub fn Pile.take<T: Owned + Copy>(edit self) -> List<T> {
  claim never panics
  claim identical(result, old @items) and @items.is_empty()

  Pile { full, top, .. } = replace(edit self, Pile.new())
  if full.is_empty() { return top }
  full.flatten() + top
}
