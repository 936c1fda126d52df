// Pages of items, from the oldest to the newest.
import error
import server/http
import ./item { Item }
import ./paging { Page, PageSize }
import ./state { State, database }

pub data WantedItems is http.Query { library: Text?, from: Text = "", limit: PageSize = 50 }

// An empty list for a mistyped id would tell a library that nothing of theirs is endangered.
pub fn WantedItems.check_library(self) {
  if @library is some(id) and database.members().get(id) is none {
    fail error.new(422, "`library` has to be an account's id.", code: "unknown_library")
  }
}

// A page ends once it has looked at this many files, so that a search for a few items in a large
// collection can't run out of time. It may then be short, or empty, and still have a `next`.
pub const files_per_page = 10_000

// A page that's being filled. It hands out the items to look at, and takes their entries.
pub type Pager<T> {
  ids: List<Text>,
  limit: PageSize,
  max_files: Size,
  items_seen: Size = 0,
  files_seen: Int = 0,
  entries: List<T> = [],
}

pub fn Pager.new<T>(state: State, wanted: WantedItems, max_files: Size) -> Pager<T> {
  // No item is ever removed, so a `next` stays good.
  error.check(
    wanted.from.is_empty() or state.items.has(wanted.from),
    "`from` has to be empty, or an item's id.",
    code: "bad_cursor",
  )

  // Each item has a file, so the last of these can only show that there's more.
  ids = if wanted.library is some(library) {
    state.items
      .all_with_key(it => it.library, library)
      .after(wanted.from)
      .limit(max_files + 1)
      .keys()
  } else {
    state.items.all().after(wanted.from).limit(max_files + 1).keys()
  }

  Pager { ids, limit: wanted.limit, max_files }
}

// Returns the next item and its id, or none if the page is full or the list has ended.
pub fn Pager.next_item<T>(edit self, state: State) -> (Text, Item)? {
  if @entries.size == @limit or @files_seen >= @max_files { return none }
  id = try @ids.get(@items_seen)
  item = state.item(id)
  @items_seen += 1
  @files_seen += item.copies.size + 1
  (copy id, item)
}

pub fn Pager.add<T>(edit self, take entry: T) { @entries.push(entry) }

// Ends the page at the last item that was handed out.
pub fn Pager.finish<T>(take self) -> Page<T> {
  next = if @items_seen < @ids.size { some(copy @ids[@items_seen - 1]) } else { none }
  Page { items: take @entries, next }
}

// Returns the entries that `to_entry` makes. It returns none for an item to leave out.
pub fn page<T: Owned + Copy>(
  state: State,
  wanted: WantedItems,
  max_files: Size = files_per_page,
  to_entry: fn(Str, Item) -> T?,
) -> Page<T> {
  var pager = Pager<T>(state, wanted, max_files)
  while pager.next_item(state) is some((id, item)) {
    if to_entry(id, item) is some(entry) { pager.add(entry) }
  }

  pager.finish()
}
