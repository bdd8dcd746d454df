// A standard output with no buffer, whose reader takes only as many lines as a test allows.
import tasks

pub port Reader {
  allow(line_count: Int)
  offer(line: Text) -> Bool
  text() -> Text
}

pub shared type SlowReader { pub allowance: Int = 0, pub taken: List<Text> = [] }

pub SlowReader is Reader {
  fn allow(edit self, line_count: Int) { @allowance = line_count }
  fn text(self) -> Text { @taken.join("") }

  fn offer(edit self, line: Text) -> Bool {
    if @taken.size >= @allowance { return false }
    @taken.push(line)
    true
  }
}

pub data ReadersPipe {}

pub ReadersPipe is Stdout {
  forward write, flush

  fn write_unbuffered(self, data: [u8], _more_ms: Int) -> Stdout.write_unbuffered {
    while not Reader.offer(data.utf8_lossy()) {
      if tasks.sleep(100ms) is not :woke { return :canceled }
    }

    :done
  }
}
