// The latest reports, numbered from 1, so that a caller can poll for those that it hasn't seen.
import shared_state { Queue, Visitor }
import ./report { Report }

// About nine months of the built-in day.
const max_reports = 10_000
const page_size = 100

pub type Archive {
  capacity: Size = max_reports,
  lines: Queue<Text> = Queue(),
  issued: Int = 0,
  pub readonly latest_routine: Text? = none,
  pub readonly latest_special: Text? = none,
}

pub fn Archive.new() -> Archive { Archive {} }

pub fn Archive.visit_tables(edit self, edit visitor: Visitor) { @lines.visit(edit visitor) }

pub fn Archive.add(edit self, report: Report) {
  @issued += 1
  line = "{@issued} {report.text()}"
  match report.kind {
    :routine(_) => @latest_routine = line
    :special(_) => @latest_special = line
  }

  @lines.push_back(line)
  if @lines.size() > @capacity { _ = @lines.pop_front() }
}

// A caller whose number is ahead of the station's has probably missed a restart.
pub type BadNumber = expired(oldest: Int) | not_issued(next: Int)

// A page of reports that begins with number `first`, or else with the oldest that's kept.
pub fn Archive.page(self, first: Int?) -> List<Text> fails BadNumber {
  next = @issued + 1
  oldest = next - @lines.size()
  start = first else oldest
  if start < oldest { fail BadNumber.expired(oldest) }
  if start > next { fail BadNumber.not_issued(next) }
  List.filled_by(min(next - start, page_size), i => {
    @lines.get(start - oldest + i) else panic("every report from the oldest on is kept")
  })
}
