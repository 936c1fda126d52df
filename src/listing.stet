// Pages of items, from the oldest to the newest.
import error
import server/http
import ./item { Item }
import ./paging { Page, PageSize }
import ./state { State, database }

pub data WantedItems is http.Query { library: Text?, from: Text = "", limit: PageSize = 50 }

// An empty list for a mistyped id would tell a library that nothing of theirs is endangered.
pub fn WantedItems.check_library(self) {
  if @library is some(id) and database.members().get(id) is none {
    fail error.new(422, "`library` has to be an account's id.", code: "unknown_library")
  }
}

// A page ends once it has looked at this many files, so that a search for a few items in a large
// collection can't run out of time. It may then be short, or empty, and still have a `next`.
pub const files_per_page = 10_000

pub fn never_early<T>(_entries: [T]) -> Bool { false }

// Returns the entries that `to_entry` makes. It returns none for an item to leave out.
// `ends_early` is asked about the entries so far, for a list whose entries can be costly.
pub fn page<T: Owned + Copy>(
  state: State,
  wanted: WantedItems,
  max_files: Size = files_per_page,
  ends_early: fn([T]) -> Bool = never_early,
  to_entry: fn(Str, Item) -> T?,
) -> Page<T> {
  // No item is ever removed, so a `next` stays good.
  error.check(
    wanted.from.is_empty() or state.items.has(wanted.from),
    "`from` has to be empty, or an item's id.",
    code: "bad_cursor",
  )

  // Each item has a file, so the last of these can only show that there's more.
  ids = if wanted.library is some(library) {
    state.items
      .all_with_key(it => it.library, library)
      .after(wanted.from)
      .limit(max_files + 1)
      .keys()
  } else {
    state.items.all().after(wanted.from).limit(max_files + 1).keys()
  }

  var items = List<T>(), files_seen = 0
  for at, id in ids {
    item = state.item(id)
    if to_entry(id, item) is some(entry) { items.push(entry) }
    files_seen += item.copies.size + 1
    is_full = items.size == wanted.limit or files_seen >= max_files or ends_early(items)
    if is_full and at + 1 < ids.size { return Page { items, next: id } }
  }

  Page { items, next: none }
}
