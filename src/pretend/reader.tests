// A pretend reader of standard output, and what it has been told.

with Stdout = Reader.new()

pub type Mood = reading | stalled | closed | broken

pub shared type Reader {
  pub out: List<u8> = [],
  pub mood: Mood = :reading,
  pub room: Size = 0,  // how many more bytes fit while it isn't reading
}

pub fn Reader.new() -> Reader { Reader {} }

pub Reader is Stdout {
  fn write(edit self, _data: [u8]) { panic("this write could block") }
  fn flush(edit self) -> Stdout.flush { panic("this flush could block") }

  fn write_unbuffered(edit self, data: [u8], _more_ms: Int) -> Stdout.write_unbuffered {
    if @mood is :closed { return :failed(:closed) }
    taken = if @mood is :reading { data.size } else { min(data.size, @room) }
    @out.extend(data[..taken])
    if @mood is not :reading { @room -= taken }
    if taken == data.size { return :done }
    if @mood is :broken { return :failed(:full) }
    if taken > 0 { :torn(taken) } else { :timed_out }
  }
}

pub fn times_said(words: Str) -> Int { Stdout.out.utf8_lossy().count(words) }
pub fn was_said(words: Str) -> Bool { Stdout.out.utf8_lossy().contains(words) }

pub fn last_plan() -> List<Text> {
  plan = Stdout.out.utf8_lossy().split_text(" plan: ").last() else panic("there's a plan")
  plan.lines().map(line => Text(line))
}

pub fn plan_for(pid: Int) -> Text {
  last_plan().first_where(line => line.trim().starts_with("{pid} ")) else panic("it has a line")
}
