// A session's threshold with its links' lag included.
part of session

// Session claims that this always holds.
spec fn Session.has_a_total_for_each_answer(self) -> Bool {
  if @schedule.plan.checks_links() {
    @totals.descending.size == @experiment.descending.responses.size
      and @totals.ascending.size == @experiment.ascending.responses.size
  }
}

// The links' lag, if they passed the latest check.
pub fn Session.link_lag(self) -> Duration? { (try @check.passed(@schedule.plan)).lag() }

// The threshold with the links' lag included, if they're checked.
pub fn Session.total(self) -> Duration? {
  require @experiment.is_finished()

  if @schedule.plan.checks_links() { @totals.at_threshold(@schedule.plan) } else { none }
}
