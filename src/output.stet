// What the relay wants done, and main hasn't done yet.
import net
import ./report { Report }

pub data Outgoing { device: net.Peer, bytes: List<u8> }

// Other modules can add a datagram only by `send`, and remove a report only by `mark_written`. Main
// limits the callers of both.
pub type Output {
  pub readonly datagrams: List<Outgoing> = [],
  pub readonly reports: Deque<Report> = Deque(),  // oldest first
  report_counts: Map<Text, Int> = Map(),  // by session, since a slow reader's backlog may be long
}
  claim every session: Text {
    (@report_counts.get(session) else 0)
      == @reports.items().count(report => report.session() == session)
  }

  // A report keeps its place until it's written.
  claim every method except [mark_written] { @reports.items().starts_with((old @reports).items()) }

pub fn Output.new() -> Output { Output {} }

pub fn Output.send(edit self, device: net.Peer, take bytes: List<u8>) {
  @datagrams.push(Outgoing { device, bytes })
}

pub fn Output.take_datagrams(edit self) -> List<Outgoing> {
  claim result == old @datagrams and @datagrams.is_empty()

  replace(edit @datagrams, [])
}

pub fn Output.report(edit self, take report: Report) {
  claim @miss_count() == (old self).miss_count() + Int(report is :missed(_))

  @report_counts.increment(report.session())
  @reports.push_back(report)
}

// Call this once the oldest report has been written.
pub fn Output.mark_written(edit self) {
  claim (old @reports).is_empty() or @reports.items() == (old @reports).items()[1..]

  report = @reports.pop_front() else return
  count = (@report_counts.get(report.session()) else 0) - 1
  if count == 0 {
    @report_counts.swap_remove(report.session())
  } else {
    @report_counts[report.session()] = count
  }
}

pub spec fn Output.miss_count(self) -> Int {
  @reports.items().count(report => report is :missed(_))
}

pub fn Output.has_reports_of(self, session: Str) -> Bool {
  claim result == @reports.any(report => report.session() == session)

  (@report_counts.get(session) else 0) > 0
}
