// Objects, which have a size, some fields that hold references, and a tag.
part of stuck

// Makes an object whose fields are empty. `bytes` is the size that it stands for, and takes no real
// memory. `tag` is a number of your own, such as an index into a table of payloads.
pub inline fn Runtime.new_object(
  edit self,
  task: Task,
  into: Slot,
  bytes: u32,
  fields: Size = 0,
  tag: u32 = 0,
) fails Refusal {
  claim succeeds == (old self).can_create(task, into, :object, fields, bytes)

  object = @create(task, into, :object, fields, bytes)
  @arena.tag(object) = tag
}

// Copies an object's field into a slot.
pub inline fn Runtime.load(edit self, task: Task, object: Slot, field: Int, into: Slot)
    fails Refusal {
  claim succeeds
    == ((old self).can_use_field(task, object, field) and (old self).can_use(task, into))

  // However late it's finished, it gives what the field holds now, and changes no other slot.
  claim if succeeds {
    reference = @arena.words.get((old self).cell_in(task, object) + 2 + field) else promise.promised
    reference == promise.promised or @reference_in(task.row_number(), into) == reference
  }

  claim every row: Row {
    every slot: Size {
      (row == task.row_number() and slot == into) or @has_kept_slot(old self, row, slot)
    }
  }

  row = @running(task)
  source = @field(row, object, field)
  @check_slot(row, into)
  if @arena.is_long(@read(row, object)) {
    @promise.load(@arena, edit @table, source, row, into)
  } else {
    @table.slot(row, into) = @arena.words[source]
  }
}

// Copies a slot into an object's field.
pub inline fn Runtime.store(edit self, task: Task, object: Slot, field: Int, from: Slot)
    fails Refusal {
  claim succeeds
    == ((old self).can_use_field(task, object, field) and (old self).can_use(task, from))

  // It changes just that field, and no slot, even one that's yet to be loaded from there.
  claim if succeeds {
    place = (old self).cell_in(task, object) + 2 + field
    @arena.words == (old @arena.words).with_item_at(place, (old self).cell_in(task, from))
  }

  claim every row: Row {
    every slot: Size { @has_kept_slot(old self, row, slot) }
  }

  // The settled heap can't hide the new reference, or go on counting on the old one.
  claim if succeeds {
    cell = (old self).cell_in(task, object)
    @settled.has_noted(cell, old @arena.words[cell + 2 + field])
  }

  row = @running(task)
  target = @field(row, object, field)
  reference = @reference(row, from)
  referrer = @read(row, object)
  @promise.before_store(@arena, edit @table, target)
  @settled.note_change(referrer, replace(edit @arena.words[target], reference))
}

inline fn Runtime.field(self, row: Row, object: Slot, field: Int) -> Address {
  cell = @cell(row, object, :object) else fail Refusal.not_an_object(object)
  @arena.place(cell, field) else fail Refusal.no_such_field(field)
}
