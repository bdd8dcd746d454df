// Reads the relay's lines of results, wherever it wrote them.
import json
import tasks

pub type Reports { pub readonly lines: List<Text> }

pub fn Reports.new(text: Str) -> Reports { Reports { lines: text.lines().map(line => copy line) } }

// Returns a member as it's written, but with no quotes, or none if the line doesn't have it.
fn member_of(line: Str, name: Str) -> Text? {
  report = json.parse(line)
  member = try report.root().get(name)
  copy (member.as_text() else member.as_written())
}

fn Reports.having(self, name: Str, value: Str) -> Reports {
  Reports { lines: @lines.filter(line => member_of(line, name) == value) }
}

pub fn Reports.of(self, session: Str) -> Reports { @having("session", session) }

pub fn Reports.events(self) -> List<Text> {
  @lines.map(line => member_of(line, "event") else panic("{line} has no event"))
}

// Returns this member of each line of this event that has it.
pub fn Reports.members(self, event: Str, name: Str) -> List<Text> {
  @having("event", event).lines.filter_map(line => member_of(line, name))
}

// Expects just one line of this event, and returns it.
pub fn Reports.only(self, event: Str) -> json.Doc {
  [line] = @having("event", event).lines[..] else panic("there isn't just one {event} line")
  json.parse(line)
}

pub fn Reports.misses(self) -> List<Text> { @having("event", "missed").lines }

// Expects just the lines of one session of 40 pairs with no misses, in order.
pub fn Reports.expect_a_whole_session(self) {
  expect @events() == ["started"] + List<Text>.filled(40, "answered") + ["finished"]
  expect @members("answered", "pair") == List.filled_by(40, i => "{i + 1}")
}

// A line on session `ann`, for a miss that has no `error_ms`.
pub fn missed_line(pair: Int, trial: Int, reason: Str) -> Text {
  `{"event":"missed","session":"ann",`
    + "\"pair\":{pair},\"trial\":{trial},\"reason\":\"{reason}\"}"
}

// The relay doesn't wait for its reports to be written, and here each one takes 2 ms.
pub fn wait_for_reports() { _ = tasks.sleep(200ms) }
