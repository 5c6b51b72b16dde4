// Standard output, whose reader may stall or go away. The workers matter more than the log, so
// lines wait here for as long as there's room, and are then dropped.
import tasks
import ./report

// How many bytes a reader may fall behind. What one round says is kept whole, however long it is.
const max_backlog = 1 << 20

// With no time at all, even a write to a file would be canceled.
const shortest_wait = 10ms

pub type Output {
  waiting: List<u8> = [],
  backlog: Size = 0,  // how much the last write left waiting
  is_mid_line: Bool = false,
  // If so, `waiting` ends with a warning, and nothing is added until that has been written.
  is_dropping: Bool = false,
}

pub fn Output.new() -> Output { Output {} }

pub fn Output.say(edit self, message: Str) {
  if @is_dropping { return }
  if @backlog > max_backlog { @begin_dropping() } else { @add_line(message) }
}

fn Output.add_line(edit self, message: Str) {
  @waiting.extend("{report.date_text(Clock.now())} {message}\n")
}

fn Output.begin_dropping(edit self) {
  @add_line("warning: lines were dropped, because the output couldn't be written")
  @is_dropping = true
}

// Writes as much as the reader takes in this time. Returns true if the reader has just had the
// warning that lines were dropped.
pub fn Output.write(edit self, time: Duration) -> Bool {
  if @waiting.is_empty() { return false }
  match tasks.limit_waits(max(time, shortest_wait), () => Stdout.write_unbuffered(@waiting, 0)) {
    :done => return replace(edit self, Output.new()).is_dropping
    :torn(written) => {
      @is_mid_line = @waiting[written - 1] != '\n'
      @waiting.remove_range(0, written)
    }
    :timed_out | :canceled => {}
    // A named pipe may get a new reader, and a full disk more room. So the warning is tried again.
    :failed(:closed) => @drop_waiting()
    :failed(_) | :malformed => {
      @is_mid_line = true
      @drop_waiting()
    }
  }

  @backlog = @waiting.size
  false
}

fn Output.drop_waiting(edit self) {
  @waiting = if @is_mid_line { ['\n'] } else { [] }
  @begin_dropping()
}
