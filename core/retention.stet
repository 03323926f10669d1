// Works out how many bytes each group of stuck tasks keeps from being freed.
//
// Tracing each group by itself would go over a shared structure once for every group. Here a cell
// is retained by the first group that reaches it, and becomes shared if another one does too, so
// it's scanned twice at most.
//
// Once live code has lost a cell, no task that gets stuck later can reach it, so its retainer is
// final. A ledger therefore keeps only totals, and the live cells that may still be added to them.
import ./arena { Address, Arena, null }
import ./marks { Marks, Moves }
import ./queue { Queue }

// A group's number plus `first_group`, or one of the other two.
type Retainer = u32

const nobody: Retainer = 0
const shared: Retainer = 1
const first_group: Retainer = 2

// A reference to a live cell, from a stuck task or from a cell that has this retainer.
type Hold { cell: Address, retainer: Retainer }
  claim @retainer != nobody

pub type Ledger { bytes: List<Int> = [0, 0], holds: List<Hold> = [] }

pub fn Ledger.new() -> Ledger { Ledger {} }

// The bytes of all the groups, and those that they share.
pub spec fn Ledger.total(self) -> Int { @bytes.sum() }

// The bytes that only this group reaches.
pub fn Ledger.bytes_of(self, group: u32) -> Int { @bytes[group + first_group] }

// The bytes that several groups reach.
pub fn Ledger.shared_bytes(self) -> Int { @bytes[shared] }

// Follows a compaction.
pub fn Ledger.relocate(edit self, moves: Moves) {
  for edit hold in @holds { hold.cell = moves.new_address(hold.cell) }
}

// Each cell's retainer, by half of its address, since a cell has at least two words. Only one of
// the lists is used, and the narrow one is a quarter of the size.
type Retainers { first: Address, narrow: List<u8>, wide: List<u32> }

fn Retainers.new(first: Address, end: Size, retainer_count: Size) -> Retainers {
  size = (end - first).ceil_div(2)
  if retainer_count <= 256 {
    Retainers { first, narrow: List.filled(size, u8(0)), wide: [] }
  } else {
    Retainers { first, narrow: [], wide: List.filled(size, nobody) }
  }
}

spec fn Retainers.is_retained(self, cell: Address) -> Bool {
  index = (cell - @first) / 2
  cell >= @first
    and (if @wide.is_empty() { @narrow.get(index) else 0 } else { @wide.get(index) else 0 })
      != nobody
}

inline fn Retainers.get(self, cell: Address) -> Retainer {
  index = (cell - @first) / 2
  if @wide.is_empty() { @narrow[index] } else { @wide[index] }
}

inline fn Retainers.set(edit self, cell: Address, retainer: Retainer) {
  index = (cell - @first) / 2
  if @wide.is_empty() { @narrow[index] = u8(retainer) } else { @wide[index] = retainer }
}

// A cell that has changed hands, and has yet to be scanned.
type Transfer { cell: Address, from: Retainer, to: Retainer }
  claim @to != nobody

// Transfers wait in a queue while their cells are fetched.
const batch_size = 64

// A wide structure makes that queue so long that the first prefetch has been forgotten. So a cell
// is fetched again when it's this far from the front.
const prefetch_distance = 16

// One collection's additions to a ledger. Wait queues aren't followed, since each task in one
// belongs to its own site's group.
pub type Survey {
  ledger: Ledger,
  retainers: Retainers,
  transfers: Queue<Transfer>,
  is_last: Bool,
  counted: ProofOnly<List<Address>> = proof_only([]),  // The cells whose bytes it has added.
}

// A cell is counted at most once, and never if it's live.
pub spec fn Survey.is_fair(self, live: Marks) -> Bool {
  every cell: Address {
    waiting =
      @transfers.contents().count(transfer => transfer.cell == cell and transfer.from == nobody)
    @counted.count_of(cell) + waiting
      <= Int(@retainers.is_retained(cell) and not live.spec_has(cell))
  }
}

// What's in the ledger besides the cells that this survey has counted.
pub spec fn Survey.other_bytes(self, heap: Arena) -> Int {
  @ledger.total() - @counted.sum(cell => heap.spec_bytes_of(cell))
}

pub spec fn Survey.follows(self, before: Survey, heap: Arena, live: Marks) -> Bool {
  @other_bytes(heap) == before.other_bytes(heap) and if before.is_fair(live) { @is_fair(live) }
}

// Every cell before `first_dead` is live. If `is_last` is true, the ledger won't be added to again.
pub fn Survey.new(
  take ledger: Ledger,
  heap: Arena,
  live: Marks,
  first_dead: Address,
  group_count: Size,
  is_last: Bool,
) -> Survey {
  claim result.is_fair(live) and result.other_bytes(heap) == ledger.total()

  ledger.bytes.grow_to(group_count + first_group, 0)
  retainers = Retainers(first_dead, heap.words.size, ledger.bytes.size)
  var holds = ledger.holds.take()
  var survey = Survey { ledger, retainers, transfers: Queue(), is_last }
  holds.retain(hold => {
    if survey.is_live(live, hold.cell) { return true }
    survey.reach(heap, live, hold.cell, hold.retainer)
    false
  })

  survey.ledger.holds = holds
  survey
}

inline fn Survey.is_live(self, live: Marks, cell: Address) -> Bool {
  cell < @retainers.first or live.has(cell)
}

// Adds a stuck task's own size to its group.
pub inline fn Survey.add_bytes(edit self, group: u32, bytes: u32) {
  claim every heap: Arena { @other_bytes(heap) == (old self).other_bytes(heap) + bytes }
  claim every live: Marks { @is_fair(live) == (old self).is_fair(live) }

  @ledger.bytes[Int(group) + first_group] += bytes
}

// Adds all that one of a stuck task's slots leads to.
pub inline fn Survey.add_root(edit self, heap: Arena, live: Marks, group: u32, cell: Address) {
  claim @follows(old self, heap, live)

  @reach(heap, live, cell, group + first_group)
  if @transfers.size() >= batch_size { @scan_all(heap, live) }
}

pub fn Survey.finish(take self, heap: Arena, live: Marks) -> Ledger {
  claim if @is_fair(live) {
    is_fair_gain(result.total() - @other_bytes(heap), heap, live)
  }

  @scan_all(heap, live)
  take @ledger
}

spec data Cells { addresses: [Address] }

spec fn Cells.are_fair(self, live: Marks) -> Bool {
  every cell: Address { @addresses.count_of(cell) <= Int(not live.spec_has(cell)) }
}

// Says whether these are the bytes of some cells, of which none is live and none is there twice.
pub spec fn is_fair_gain(bytes: Int, heap: Arena, live: Marks) -> Bool {
  any cells: Cells {
    cells.are_fair(live) and cells.addresses.sum(cell => heap.spec_bytes_of(cell)) == bytes
  }
}

inline fn Survey.reach(edit self, heap: Arena, live: Marks, cell: Address, retainer: Retainer) {
  proved require retainer != nobody
  claim @follows(old self, heap, live)

  if @is_live(live, cell) {
    if not @is_last and cell != null { @ledger.holds.push(Hold { cell, retainer }) }
    return
  }

  from = @retainers.get(cell)
  if from == retainer or from == shared { return }
  to = if from == nobody { retainer } else { shared }
  @retainers.set(cell, to)
  heap.words.prefetch(cell)
  @transfers.push(Transfer { cell, from, to })
}

fn Survey.scan_all(edit self, heap: Arena, live: Marks) {
  claim @follows(old self, heap, live) and @transfers.contents().is_empty()

  while @transfers.pop() is some(Transfer { cell, from, to }) {
    invariant @follows(old self, heap, live)

    bytes = heap.bytes_of(cell)
    if from != nobody { @ledger.bytes[from] -= bytes }
    @counted = proof_only(if from == nobody { @counted + [cell] } else { @counted })
    @ledger.bytes[to] += bytes
    if heap.is_bare(cell) { continue }

    if @transfers.get(prefetch_distance) is some(later) { heap.words.prefetch(later.cell) }
    for reference in heap.references(cell) { @reach(heap, live, reference, to) }
  }
}
