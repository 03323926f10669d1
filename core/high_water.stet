// Gives a list's spare memory back after a peak. It looks at the size that the list had reached
// when a collection began, so one that fills up again between collections keeps its memory.

pub type HighWater { size: Size = 0 }

const min_size = 1 << 16
const slack = 16

pub fn HighWater.new() -> HighWater { HighWater {} }

// Returns true if the peak has just passed.
pub fn HighWater.release<Item: Plain>(edit self, edit list: List<Item>) -> ignorable Bool {
  has_passed = @size >= min_size and list.size < @size / slack
  if has_passed {
    list.shrink_to_fit()
    @size = 0
  }

  @size = max(@size, list.size)
  has_passed
}
