// Marks the files that downloads find damaged or missing. A download may not save anything, so it
// leaves a report, which a background task turns into a mark.
import tasks
import server/http
import server/rules
import ./state { database }

pub fn add_routes(edit router: http.Router<Text>) { router.background(save_marks_as_reported) }

// ## Marking

data Report { id: Text, number: Int }

// A report stays here until its mark has been saved. There's at most one for each file.
pub port type UnsavedReports { reports: Set<Report> = Set() }

pub locked port Reports = UnsavedReports

const reported = tasks.Notify.new()

pub fn UnsavedReports.new() -> UnsavedReports { UnsavedReports {} }

internal fn UnsavedReports.add(edit self, take report: Report) uses tasks {
  @reports.add(report)
  reported.wake_all()
}

// A change writes the whole of each item that it marks, so it takes only so many.
const reports_per_change = 100

internal fn UnsavedReports.batch(self) -> List<Report> {
  var batch = List<Report>()
  for report in @reports {
    if batch.size == reports_per_change { break }
    batch.push(report)
  }

  batch
}

internal fn UnsavedReports.is_empty(self) -> Bool { @reports.is_empty() }

internal fn UnsavedReports.remove(edit self, saved: [Report]) {
  for report in saved { _ = @reports.swap_remove(report) }
}

// A marked file isn't reported again, so readers can't make the server write by asking for it.
pub fn report(id: Str, number: Int) {
  if not database.state().item(id).damaged.has(number) { Reports.add(Report { id, number }) }
}

fn save_marks() {
  while not Reports.is_empty() {
    batch = Reports.batch()
    database.change(rules.no_caller(), (state, tx) => {
      tx.allow_when_full()
      for found in batch {
        var item = state.item(found.id)
        item.damaged.add(found.number)
        state.items.put(found.id, item)
      }
    })

    Reports.remove(batch)
  }
}

// The server would restart this after a failure, but with delays that grow to a minute.
fn save_marks_as_reported() {
  var is_retrying = false
  while tasks.may_wait() and reported.wait_until(() => not Reports.is_empty()) {
    save_marks() catch e {
      if not is_retrying { Log.line("damaged files can't be marked yet: {e}") }
      is_retrying = true
      _ = tasks.sleep(500ms)
      continue
    }

    is_retrying = false
  }

  // The server is stopping, and its last downloads may have left reports.
  tasks.uncanceled(2s, save_marks)
}
