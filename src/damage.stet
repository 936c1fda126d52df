// The marks on files that downloads have found damaged or missing.
import error
import json { Json }
import tasks
import server/attachments
import server/http { Request, Response, Staff }
import server/rules
import server/verbs { Verbs }
import ./access { Library }
import ./item { Item }
import ./listing { WantedItems }
import ./paging { Page }
import ./replies
import ./state { State, database }

pub fn add_routes(edit router: http.Router<Text>) {
  router.background(save_marks_as_reported)
  router.write("DELETE /items/:id/files/:number/damage", delete_mark)
  router.read("GET /damaged", list_damaged)
}

// ## Marking
// A download may not save anything, so it leaves a report for a background task to save.

// `content` is what the download read, which a repair may since have replaced.
data Report { id: Text, number: Int, content: attachments.File }

// There's at most one for each stored file.
pub port type UnsavedReports { reports: Set<Report> = Set() }

pub locked port Reports = UnsavedReports

const reported = tasks.Notify.new()

pub fn UnsavedReports.new() -> UnsavedReports { UnsavedReports {} }

internal fn UnsavedReports.add(edit self, take report: Report) uses tasks {
  @reports.add(report)
  reported.wake_all()
}

internal fn UnsavedReports.take_batch(edit self, limit: Int) -> List<Report> {
  var batch = List<Report>()
  for report in @reports {
    if batch.size == limit { break }
    batch.push(report)
  }

  for report in batch { _ = @reports.swap_remove(report) }
  batch
}

internal fn UnsavedReports.is_empty(self) -> Bool { @reports.is_empty() }

// A marked file isn't reported again, so readers can't make the server write by asking for it.
pub fn report(id: Str, number: Int, content: attachments.File) {
  if not database.state().item(id).damaged.has(number) {
    Reports.add(Report { id, number, content })
  }
}

// Just the files that still have their reported content have gained a mark, and nothing else about
// any item has changed.
spec fn has_marked(before: State, after: State, reports: [Report]) -> Bool {
  identical(after.items, before.items) and every id: Text {
    every number: Int {
      after.has_mark(id, number)
        == (before.has_mark(id, number) or any found in reports {
          found.id == id
            and found.number == number
            and before.items.row(id) is some(was)
            and was.has_file(number)
            and found.content == was.file(number).content
        })
    }
  }
}

fn mark_all(edit state: State, reports: [Report]) {
  claim identical(state.catalog, (old state).catalog)
  claim has_marked(old state, state, reports)

  for done, found in reports {
    invariant has_marked(old state, state, reports[..done])

    // Unlike `State.item`, this doesn't copy the item.
    is_current = state.items.read(
      found.id,
      item => item.file(found.number).content == found.content,
    ) else panic("a report is about an item, and none is ever removed")
    if is_current { state.mark(found.id, found.number) }
  }
}

// Other writers wait for a change, so it takes only so many.
const reports_per_change = 10_000

// A report is taken out before its mark is saved. If that were done afterward, a curator could
// clear the mark in between, and the next download's report would be removed in this one's place.
fn save_marks() {
  var limit = reports_per_change
  while not Reports.is_empty() {
    batch = Reports.take_batch(limit)
    database.change(rules.no_caller(), (state, tx) => {
      tx.allow_when_full()
      mark_all(edit state, batch)
    }) catch e {
      for found in batch { Reports.add(found) }

      // A store that's short of room admits only small changes, so fewer marks may still fit.
      if e.status != 507 or batch.size == 1 { fail e }
      limit = batch.size / 2
      continue
    }

    limit = min(limit * 2, reports_per_change)
  }
}

// The server would restart this after a failure, but with delays that grow to a minute.
fn save_marks_as_reported() {
  var is_retrying = false
  while tasks.may_wait() and reported.wait_until(() => not Reports.is_empty()) {
    save_marks() catch e {
      if not is_retrying { Log.line("damaged files can't be marked yet: {e}") }
      is_retrying = true
      _ = tasks.sleep(500ms)
      continue
    }

    is_retrying = false
  }

  // The server is stopping, and its last downloads may have left reports. A deadline here would
  // lose marks that can be saved.
  tasks.uncanceled(forever, save_marks)
}

// ## Clearing

pub fn check_marked(item: Item, number: Int) {
  if not item.damaged.has(number) {
    fail error.conflict("That file isn't marked as damaged.", code: "not_damaged")
  }
}

// The item as it is once this file's mark has been cleared.
pub fn cleared(item: Item, number: Int) -> Item {
  claim succeeds == item.damaged.has(number)
  claim if succeeds {
    identical(result, Item { ..item, damaged: result.damaged }) and every other: Int {
      result.damaged.has(other) == (item.damaged.has(other) and other != number)
    }
  }

  check_marked(item, number)
  var next = copy item
  _ = next.damaged.swap_remove(number)
  next
}

fn delete_mark(curator: Staff<Text>, request: Request, id: Str, number: Int) -> Response {
  database.write(request, curator, (state, tx) => {
    access.check_curator(tx)
    item = cleared(state.item_with_file(id, number), number)
    state.put_item(id, item)
    http.json_of(200, replies.item(state.catalog, id, item))
  })
}

// ## Listing

data Damaged is Json { id: Text, library: Text, name: Text, files: List<Int> }

fn damaged_entry(id: Str, item: Item) -> Damaged? {
  claim (result is none) == item.damaged.is_empty()
  claim if result is some(entry) {
    entry.id == id
      and entry.files.is_sorted()
      and every number: Int { entry.files.has(number) == item.damaged.has(number) }
  }

  if item.damaged.is_empty() { return none }
  files = item.damaged.keys().sorted()
  Damaged { id, library: item.library(), name: item.original.name, files }
}

fn list_damaged(_: Library, request: Request, wanted: WantedItems) -> Page<Damaged> {
  wanted.check_library()
  database.read(
    request,
    state => listing.page(state, wanted, (id, item) => damaged_entry(id, item)),
  )
}
