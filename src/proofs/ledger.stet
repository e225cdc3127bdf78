// Why a replay that crosses many seconds in one step agrees with a recorder that takes each in
// turn.
part of ledger

proof fn steady_seconds(course: Course, start: Int, end: Int, inflow: Int, link: Int) {
  require course.lab.period.start - 1 <= start <= end, inflow >= 0, link >= 0
  require every second in start..end {
    gathered_in(course.satellite.lots, second) == inflow and course.link_in(second) == link
  }

  decreases end - start
  claim course.reading_at(end) == course.reading_at(start)
    .after(course.satellite.capacity, inflow * (end - start), link * (end - start))

  if start < end { steady_seconds(course, start, end - 1, inflow, link) }
}

// A pass has one rate in each second.
proof fn rate_of_flow(pass: Pass, at: Int, second: Int) {
  require 0 <= at < pass.link.size, pass.link[at].span.start <= second < pass.link[at].span.end
  claim pass.link.sum(flow => rate_in(flow, second)) == pass.link[at].rate

  flows_are_in_order(pass)
}
