// A pretend reader of standard output.

pub type Mood = reading | stalled | closed | broken

pub shared type Reader {
  pub out: List<u8> = [],
  pub mood: Mood = :reading,
  pub room: Size = 0,  // how many more bytes fit while it isn't reading
}

pub fn Reader.new() -> Reader { Reader {} }

pub Reader is Stdout {
  fn write(edit self, _data: [u8]) { panic("this write could block") }
  fn flush(edit self) -> Stdout.flush { panic("this flush could block") }

  fn write_unbuffered(edit self, data: [u8], _more_ms: Int) -> Stdout.write_unbuffered {
    if @mood is :closed { return :failed(:closed) }
    taken = if @mood is :reading { data.size } else { min(data.size, @room) }
    @out.extend(data[..taken])
    if @mood is not :reading { @room -= taken }
    if taken == data.size { return :done }
    if @mood is :broken { return :failed(:full) }
    if taken > 0 { :torn(taken) } else { :timed_out }
  }
}
