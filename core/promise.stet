// A load from a large object usually misses the processor's cache, and waiting for it can take as
// long as a dozen other calls. So the load only prefetches the field, and leaves a promise in the
// slot. Whoever needs the reference reads through the promise, and a spawn can pass it on unread.
//
// There's one promise at a time. It's kept, by writing the reference into the slots that still hold
// it, before the next is made, before its field changes and before a collection.
import ./arena { Address, Arena, null }
import ./task_table { Row, TaskTable, near_slots }

// What a slot holds in place of the reference. It's inside the null cell, so it's no cell's
// address.
pub const promised: Address = 1

type Recipient { row: Row, slot: u8 }

// `place` is null if there's no promise. `heir` is `recipient` again until the promise is passed
// on.
pub type Promise { place: Address, recipient: Recipient, heir: Recipient }

pub fn Promise.new() -> Promise {
  Promise {
    place: null,
    recipient: Recipient { row: 0, slot: 0 },
    heir: Recipient { row: 0, slot: 0 },
  }
}

// The reference that a slot's contents stand for.
pub spec fn Promise.spec_read(self, heap: Arena, contents: Address) -> Address {
  if contents == promised { heap.words.get(@place) else null } else { contents }
}

pub inline fn Promise.read(self, heap: Arena, contents: Address) -> Address {
  claim result == @spec_read(heap, contents)

  if contents == promised { heap.words[@place] } else { contents }
}

// What a slot refers to, or none if it holds a promise that would never be kept.
pub spec fn Promise.reference_in(
  self,
  heap: Arena,
  table: TaskTable,
  row: Row,
  slot: Size,
) -> Address? {
  contents = table.contents(row, slot)
  is_known = @place != null and (@recipient.is_at(row, slot) or @heir.is_at(row, slot))
  reference = @spec_read(heap, contents)
  if reference == promised or (contents == promised and not is_known) { none } else { reference }
}

spec fn Recipient.is_at(self, row: Row, slot: Size) -> Bool { @row == row and @slot == slot }

// Copies a field into a slot, or promises to.
pub inline fn Promise.load(
  edit self,
  heap: Arena,
  edit table: TaskTable,
  place: Address,
  row: Row,
  slot: Int,
) {
  if slot >= near_slots {
    table.slot(row, slot) = heap.words[place]
    return
  }

  heap.words.prefetch(place)
  @keep(heap, edit table)
  table.slot(row, slot) = promised
  recipient = Recipient { row, slot: u8(slot) }
  self = Promise { place, recipient, heir: recipient }
}

// Fills a new task's slot with the contents of another's.
pub inline fn Promise.pass(
  edit self,
  heap: Arena,
  edit table: TaskTable,
  contents: Address,
  row: Row,
  slot: Int,
) {
  table.slot(row, slot) = contents
  if contents != promised { return }
  if slot < near_slots and @heir == @recipient {
    @heir = Recipient { row, slot: u8(slot) }
  } else {
    table.slot(row, slot) = heap.words[@place]
  }
}

pub inline fn Promise.keep(edit self, heap: Arena, edit table: TaskTable) {
  // No slot needs the promise any more, and each still refers to what it did.
  claim every row: Row {
    every slot: Size {
      if (old self).reference_in(heap, old table, row, slot) is some(reference) {
        table.contents(row, slot) == reference
      }
    }
  }

  if @place == null { return }
  reference = heap.words[replace(edit @place, null)]
  keep_for(edit table, @recipient, reference)
  keep_for(edit table, @heir, reference)
}

// The slot may have been given something else by now, or even belong to another task.
inline fn keep_for(edit table: TaskTable, recipient: Recipient, reference: Address) {
  edit contents = table.rows[recipient.row].slots[recipient.slot]
  if contents == promised { contents = reference }
}

// Has to be told of each field that's about to change.
pub inline fn Promise.before_store(edit self, heap: Arena, edit table: TaskTable, place: Address) {
  if place == @place { @keep(heap, edit table) }
}
