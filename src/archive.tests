import ./observation { blind }
import ./rain { Period, TipRange }

fn Archive.issue(edit self, count: Size) {
  rain = Period { tips: TipRange { tips_before: 0, last_tip: 0 }, rejected_tips: 0, total: none }
  for _ in 0..count {
    @add(Report { kind: :routine(rain, none), observation: blind, notes: [] })
  }
}

fn numbers(lines: [Text]) -> List<Int> {
  lines.map(line => line.cut(' ').0.to_int() else panic("no number in {line}"))
}

test "a page has up to a hundred reports, from the number asked for" {
  var archive = Archive()
  expect archive.page(none).is_empty() and archive.page(1).is_empty()
  archive.issue(10_050)
  expect numbers(archive.page(none)) == List.filled_by(100, i => 51 + i)
  expect numbers(archive.page(10_049)) == [10_049, 10_050]
  expect archive.page(10_051).is_empty()
  expect archive.page(50) fails :expired(51)
  expect archive.page(10_052) fails :not_issued(10_051)
}

type Burst = Int where 0 <= it <= 5

test "a poller gets each report once and in order, or hears that it has expired" (
  bursts: List<Burst>,
) {
  var archive = Archive { capacity: 3 }, next = 1
  for burst in bursts {
    archive.issue(burst)
    if burst > 3 {
      expect archive.page(next) fails e and e == :expired(next + burst - 3)
    } else {
      expect numbers(archive.page(next)) == List.filled_by(burst, i => next + i)
    }

    next += burst
  }
}
