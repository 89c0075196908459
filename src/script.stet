// Events as text, one on each line. A `#` begins a comment.
import io
import ./press { Closing, Figure, Reading, Undoing }
import ./shop { Event, Outcome }

pub data NotAnEvent {}

NotAnEvent is Shown {
  fn text(self) -> LogLine {
    "expected boot P, garment P, undo P, tick P, save P, crash P [saved], deliver R to P, expire R, close S at P or read S at P"
  }
}

const line_ends = ascii_set("\r\n")
const byte_order_mark = "\u{feff}"

// Passes on each line as soon as an LF, a CR LF or a bare CR ends it, with its number. io's own
// `each_line` doesn't stop at a bare CR.
pub fn each_line<E>(take input: io.Reader, handle: fn(Int, [u8]) fails E) {
  var line = List<u8>(), number = 1, is_after_cr = false
  for chunk in take input {
    var rest = chunk[..]
    while rest.find_in(line_ends) is some(end) {
      line.extend(rest[..end])
      completes_cr_lf = is_after_cr and line.is_empty() and rest[end] == '\n'
      if not completes_cr_lf {
        handle(number, without_mark(number, line))
        line.clear()
        number += 1
      }

      is_after_cr = rest[end] == '\r'
      rest = rest[end + 1..]
    }

    line.extend(rest)
  }

  if not line.is_empty() { handle(number, without_mark(number, line)) }
}

// Only the first line may begin with a byte-order mark.
fn without_mark(number: Int, line: [u8]) -> [u8] {
  if number == 1 { line.strip_prefix(byte_order_mark) else line } else { line }
}

// Returns none for a line that's blank or only a comment.
pub fn parse(line: [u8]) -> Event? {
  (code, _) = line.cut('#')
  text = code.utf8() else fail NotAnEvent {}
  match text.words().list() {
    [] => none
    ["boot", press] => :boot(parse_number(press))
    ["garment", press] => :garment(parse_number(press))
    ["undo", press] => :undo(parse_number(press))
    ["tick", press] => :tick(parse_number(press))
    ["save", press] => :save(parse_number(press))
    ["crash", press] => :crash(parse_number(press), false)
    ["crash", press, "saved"] => :crash(parse_number(press), true)
    ["deliver", report, "to", press] => :deliver(parse_number(report), parse_number(press))
    ["expire", report] => :expire(parse_number(report))
    ["close", shift, "at", press] => :close(parse_number(shift), parse_number(press))
    ["read", shift, "at", press] => :read(parse_number(shift), parse_number(press))
    else => fail NotAnEvent {}
  }
}

fn parse_number(word: Str) -> Int { word.to_int() else fail NotAnEvent {} }

fn format(event: Event) -> Text {
  match event {
    :boot(press) => "boot {press}"
    :garment(press) => "garment {press}"
    :undo(press) => "undo {press}"
    :tick(press) => "tick {press}"
    :save(press) => "save {press}"
    :crash(press, false) => "crash {press}"
    :crash(press, true) => "crash {press} saved"
    :deliver(report, press) => "deliver {report} to {press}"
    :expire(report) => "expire {report}"
    :close(shift, press) => "close {shift} at {press}"
    :read(shift, press) => "read {shift} at {press}"
  }
}

pub fn line(event: Event, comment: Str) -> Text { "{format(event).pad_end(20)} # {comment}" }

pub fn describe(outcome: Outcome) -> Text {
  match outcome {
    :starting(epoch) => "saving epoch {epoch}"
    :counted => "counted"
    :not_pressed => "not pressed, since the press isn't running"
    :undoing(undoing) => describe_undoing(undoing)
    :saving => "saving its counts"
    :already_saving => "already saving"
    :reported(report, true) => "running, and sends report {report}"
    :reported(report, false) => "sends report {report}"
    :crashed(lost) => "loses {lost} unsaved"
    :merged(added, none) => describe_credit(added)
    :merged(added, some(shift)) => "{describe_credit(added)}, and moves to shift {shift}"
    :not_heard => "not heard, since the press isn't running"
    :expired => "gone from the network"
    :closing(closing) => describe_closing(closing)
    :reading(some(reading)) => describe_reading(reading)
    :reading(none) => "off"
  }
}

fn describe_undoing(undoing: Undoing) -> Text {
  match undoing {
    :taken_back(_) => "taken back"
    :nothing_left => "nothing to take back"
    :not_running => "not taken back, since the press isn't running"
  }
}

fn describe_credit(added: Int) -> Text {
  if added == 0 { "adds nothing" } else { "adds {added}" }
}

fn describe_closing(closing: Closing) -> Text {
  match closing {
    :moved(shift) => "now in shift {shift}"
    :already_closed => "already closed"
    :behind(shift) => "not closed, since the press is in shift {shift}"
    :not_running => "not closed, since the press isn't running"
  }
}

fn describe_reading(reading: Reading) -> Text {
  match reading {
    :not_begun => "not begun"
    :open(figure) => "{describe_figure(figure)}, open"
    :waiting(figure, presses) => "{describe_figure(figure)}, waiting for {join(presses, ", ")}"
    :final(figure) => "{describe_figure(figure)}, final"
  }
}

fn describe_figure(figure: Figure) -> Text { "{figure.total} ({join(figure.shares, " + ")})" }

fn join(numbers: [Int], separator: Str) -> Text {
  numbers.map(number => "{number}").join(separator)
}
