// A volunteer who follows the cues, and whose devices repeat their joins every second.
import ./harness { Device, Devices, check }

// The touch that a trial's cue calls for.
pub data Tap { pair: Int, trial: Int, number: Int }

// A script that times its touches passes a function of its own in place of this one.
pub fn touch_plainly(sensor: Device, tap: Tap) { sensor.tell("touch {tap.number}") }

pub type Volunteer {
  session: Text,
  sensor: read Device,
  feedback: read Device,
  button: read Device,
  joined_at: MonotonicTime,
  cue: Text = "",
  touch_count: Int = 0,
  question: Text = "",  // the number of the latest pair that was asked about
}

// The script has to confirm the touches that reach the feedback device.
pub fn Volunteer.new(devices: Devices) -> Volunteer {
  Volunteer {
    session: devices.session,
    sensor: devices.sensor,
    feedback: devices.feedback,
    button: devices.button,
    joined_at: Clock.monotonic(),
  }
}

// Joins as "ann", with one device in all three roles. It confirms each touch at once.
pub fn Volunteer.with_one_device(device: Device) -> Volunteer {
  var ann = Volunteer {
    session: "ann",
    sensor: device,
    feedback: device,
    button: device,
    joined_at: Clock.monotonic(),
  }

  ann.join()
  ann
}

fn Volunteer.join(edit self) {
  @sensor.tell("join {@session} sensor")
  @feedback.tell("join {@session} feedback")
  @button.tell("join {@session} button")
  @joined_at = Clock.monotonic()
}

fn Volunteer.wait_for_a_new_cue(edit self) {
  start = Clock.monotonic()
  loop {
    check(Clock.monotonic() - start < 10s, "the cues go on")
    if Clock.monotonic() - @joined_at >= 1s { @join() }
    text = @button.next(1s) else continue
    if text.strip_prefix("touch ") is some(number) {
      @button.tell("got {number}")
    } else if text != @cue and text != "joined\n" {
      @cue = text
      return
    }
  }
}

// Returns false if the session is done, and there are no more questions.
fn Volunteer.play_to_a_question(edit self, touch: fn(Device, Tap)) -> Bool {
  loop {
    @wait_for_a_new_cue()
    match @cue.words().list() {
      ["trial", pair, trial] => {
        @touch_count += 1
        touch(@sensor, Tap { pair: number_in(pair), trial: number_in(trial), number: @touch_count })
      }
      ["ask", pair] => {
        @question = pair
        return true
      }
      ["done"] => return false
      else => {}
    }
  }
}

fn number_in(word: Str) -> Int { word.to_int() else panic("{word} isn't a number") }

pub fn Volunteer.answer(self, trial: Int = 1) { @button.tell("answer {@question} {trial}") }

// Plays until it has been asked this many more questions, and leaves the last one open.
pub fn Volunteer.play(edit self, questions: Int) {
  for i in 0..questions {
    if i > 0 { @answer() }
    check(@play_to_a_question(touch_plainly), "there's another question")
  }
}

// Plays until the session is done. Every third answer is 1, and the others are 2.
pub fn Volunteer.play_session(edit self, touch: fn(Device, Tap)) {
  var answers = 0
  while @play_to_a_question(touch) {
    answers += 1
    @answer(if answers % 3 == 0 { 1 } else { 2 })
  }
}
