// Why a replay that crosses many seconds in one step agrees with a recorder that takes each in
// turn.
part of ledger

proof fn steady_seconds(course: Course, start: Int, end: Int, inflow: Int, link: Int) {
  require course.lab.period.start - 1 <= start <= end, inflow >= 0, link >= 0
  require every second in start..end {
    gathered_in(course.satellite.batches, second) == inflow and course.link_in(second) == link
  }

  decreases end - start
  claim course.reading_at(end) == course.reading_at(start)
    .after(course.satellite.capacity, inflow * (end - start), link * (end - start))

  if start < end {
    steady_seconds(course, start, end - 1, inflow, link)
    prove if inflow <= link {
      inflow * (end - 1 - start) <= link * (end - 1 - start)
    } else {
      inflow * (end - 1 - start) >= link * (end - 1 - start)
    }
  }
}

// A pass has one rate in each second.
proof fn rate_of_flow(pass: Pass, at: Int, second: Int) {
  require 0 <= at < pass.link.size, pass.link[at].span.start <= second < pass.link[at].span.end
  claim pass.link.sum(flow => rate_in(flow, second)) == pass.link[at].rate

  flows_are_in_order(pass)
  sum_differs_at(pass.link, at, flow => rate_in(flow, second), _ => 0)
}

spec fn are_downloads_of(course: Course, downloads: [Contact]) -> Bool {
  downloads == course.contacts.filter(contact => is_download_from(course.lab, course.id, contact))
    and every i in 0..downloads.size {
      every j in i + 1..downloads.size { downloads[i].span.end <= downloads[j].span.start }
    }
}

// In a download, the link is that download's. There's none in the time before it, or after the
// last.
proof fn link_around(course: Course, downloads: [Contact], at: Int, second: Int) {
  require are_downloads_of(course, downloads), 0 <= at <= downloads.size
  require at == 0 or downloads[at - 1].span.end <= second
  require at == downloads.size or second < downloads[at].span.end
  claim course.link_in(second)
    == if at < downloads.size {
      carried_in(course.lab, course.id, downloads[at], second)
    } else {
      0
    }

  prove course.link_in(second)
    == downloads.sum(contact => carried_in(course.lab, course.id, contact, second))

  if at < downloads.size {
    sum_differs_at(
      downloads,
      at,
      contact => carried_in(course.lab, course.id, contact, second),
      _ => 0,
    )
  }
}
