// A queue that takes about half of the instructions that a Deque does, since it never wraps around.

pub type Queue<Item: Plain> { items: List<Item>, popped: Int }

// The items move down once this many have been popped, if that's most of the list.
const min_to_drop = 128

pub fn Queue.new() -> Queue<Item> { Queue { items: [], popped: 0 } }

pub inline fn Queue.size(self) -> Int { @items.size - @popped }

// Returns the item that has this many before it.
pub inline fn Queue.get(self, index: Size) -> Item? { @items.get(@popped + index) }

pub inline fn Queue.push(edit self, item: Item) { @items.push(item) }

pub inline fn Queue.pop(edit self) -> Item? {
  item = try @items.get(@popped)
  @popped += 1
  if @popped >= min_to_drop and @popped >= @size() { @drop_popped() }
  item
}

fn Queue.drop_popped(edit self) { @items.remove_range(0, replace(edit @popped, 0)) }
