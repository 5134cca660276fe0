// The latest reports, numbered from 1, so that a caller can poll for those that it hasn't seen.
import shared_state { Table, Visitor }
import ./report { Report }

// About nine months of the built-in day.
const max_reports = 10_000
const page_size = 100

pub type Archive {
  pub readonly capacity: Size = max_reports,
  lines: Table<Int, Text> = Table(),  // by number
  issued: Int = 0,
  pub readonly latest_routine: Text? = none,
  pub readonly latest_special: Text? = none,
  pub readonly reports: ProofOnly<List<Report>> = proof_only([]),
}
  claim @issued == @reports.size

  // Just the latest reports are kept, and each under the number of its place among all of them.
  claim every number: Int {
    if 1 <= number <= @reports.size and number > @reports.size - @capacity {
      @lines.get(number) == numbered(number, @reports[number - 1])
    } else {
      @lines.get(number) is none
    }
  }

pub fn Archive.new() -> Archive {
  claim result.reports.is_empty() and result.capacity == 10_000

  Archive {}
}

pub fn Archive.visit_tables(edit self, edit visitor: Visitor) { @lines.visit(edit visitor) }

fn numbered(number: Int, report: Report) -> Text { "{number} {report.text()}" }

pub fn Archive.add(edit self, report: Report) {
  claim @reports == old @reports + [report] and @capacity == old @capacity
  claim if report.kind is :routine(_, _) {
    @latest_routine == numbered(@issued, report) and @latest_special == old @latest_special
  } else {
    @latest_special == numbered(@issued, report) and @latest_routine == old @latest_routine
  }

  @reports = proof_only(@reports + [report])
  @issued += 1
  line = numbered(@issued, report)
  match report.kind {
    :routine(_, _) => @latest_routine = line
    :special(_, _) => @latest_special = line
  }

  @lines.put(@issued, line)
  @lines.remove(@issued - @capacity)
}

// A caller whose number is ahead of the station's has probably missed a restart.
pub type BadNumber = expired(oldest: Int) | not_issued(next: Int)

// A page of reports that begins with number `first`, or else with the oldest that's kept.
pub fn Archive.page(self, first: Int?) -> List<Text> fails BadNumber {
  spec latest = @reports.size
  spec earliest = max(latest - @capacity + 1, 1)
  spec asked = first else earliest

  // A number is only refused if it has expired or is beyond the next, and the refusal says which.
  claim if asked < earliest { fails :expired(oldest) and oldest == earliest }
  claim if asked > latest + 1 { fails :not_issued(next) and next == latest + 1 }

  // Any other gets that report and those after it, up to a hundred, with none skipped or repeated.
  claim if earliest <= asked <= latest + 1 {
    succeeds
      and result.size == min(latest - asked + 1, 100)
      and every at, line in result { line == numbered(asked + at, @reports[asked + at - 1]) }
  }

  next = @issued + 1
  oldest = max(next - @capacity, 1)
  start = first else oldest
  if start < oldest { fail BadNumber.expired(oldest) }
  if start > next { fail BadNumber.not_issued(next) }
  List.filled_by(min(next - start, page_size), i => {
    @lines.get(start + i) else panic("every report from the oldest on is kept")
  })
}
