// Where marks of damage are saved. A change writes the whole of each row that it touches, which for
// a full item takes longer than a download does. So a new mark is saved in `new_marks`, under its
// item's id, and moves into the item's `damaged` when that's next saved. No other file has to look
// in both places.
part of state

pub spec fn State.has_mark(self, id: Text, number: Int) -> Bool {
  (@items.row(id) is some(item) and item.damaged.has(number))
    or (@new_marks.row(id) is some(numbers) and numbers.has(number))
}

// ## For routes

// The item, with all of its marks.
pub fn State.item(self, id: Str) -> Item {
  claim succeeds == (@items.row(id) is not none)
  claim if succeeds {
    @items.row(id) is some(row)
      and identical(result, Item { ..row, damaged: result.damaged })
      and every number: Int { result.damaged.has(number) == @has_mark(id, number) }
  }

  var item = error.found(@items.get(id))
  if @new_marks.get(id) is some(numbers) { item.damaged.extend(numbers) }
  item
}

pub fn State.put_item(edit self, id: Str, item: Item) {
  claim every number: Int { @has_mark(id, number) == item.damaged.has(number) }

  @items.put(id, item)
  @new_marks.remove(id)
}

// This is a small write, however full the item is.
pub fn State.mark(edit self, id: Str, number: Int) {
  var numbers = @new_marks.get(id) else []
  numbers.push_unique(number)
  @new_marks.put(id, numbers)
}

// ## For rules
// These check the functions above, so they call none of them.

fn State.marks_of(self, id: Text) -> Set<Int> {
  claim every number: Int { result.has(number) == @has_mark(id, number) }

  in_item = @items.read(id, item => copy item.damaged) else Set()
  in_item.union(Set.of(@new_marks.get(id) else []))
}

// Whether `rule` holds for the id of each item whose marks may have changed since `before`.
inline fn State.all_mark_changes(self, before: State, rule: fn(Text) -> Bool) -> Bool {
  @items.all_changes(before.items, (id, _, _) => rule(id))
    and @new_marks.all_changes(before.new_marks, (id, _, _) => rule(id))
}
