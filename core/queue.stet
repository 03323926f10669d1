// A queue that takes about half of the instructions that a Deque does, since it never wraps around.

pub type Queue<Item: Plain> { items: List<Item>, popped: Int }
  claim 0 <= @popped <= @items.size

// The items that are still in the queue, oldest first.
pub spec fn Queue.contents(self) -> [Item] { @items[@popped..] }

// The items move down once this many have been popped, if that's most of the list.
const min_to_drop = 128

pub fn Queue.new() -> Queue<Item> {
  claim result.contents().is_empty()

  Queue { items: [], popped: 0 }
}

pub inline fn Queue.size(self) -> Int { @items.size - @popped }

// Returns the item that has this many before it.
pub inline fn Queue.get(self, index: Size) -> Item? { @items.get(@popped + index) }

pub inline fn Queue.push(edit self, item: Item) {
  claim identical(@contents(), (old self).contents() + [item])

  @items.push(item)
}

pub inline fn Queue.pop(edit self) -> Item? {
  spec before = (old self).contents()

  claim if result is some(item) {
    identical(before, [item] + @contents())
  } else {
    before.is_empty() and @contents().is_empty()
  }

  item = try @items.get(@popped)
  @popped += 1
  if @popped >= min_to_drop and @popped >= @size() { @drop_popped() }
  item
}

pub fn Queue.shrink_to_fit(edit self) { @items.shrink_to_fit() }

fn Queue.drop_popped(edit self) { @items.remove_range(0, replace(edit @popped, 0)) }
