// The operator's file of busy periods, which may be edited while the program runs.
import io
import ./busy { Period }

pub type Announcements { file: Path?, latest: List<Period>, previous: List<Period> }

pub fn Announcements.open(file: Path?) -> Announcements {
  var announcements = Announcements { file, latest: [], previous: [] }
  announcements.reload()
  announcements
}

// If this fails, the periods stay as they were.
pub fn Announcements.reload(edit self) {
  file = @file else return

  // A pipe would be empty from the second reading on, which would withdraw every period.
  if io.stat(file) is some(stat) and stat.kind is not :file { fail io.error(file, :not_file) }
  periods = busy.parse(io.read_text(file))
  @previous = replace(edit @latest, periods)
}

// A period stays until two readings in a row lack it, since a file that's being rewritten in place
// is empty for a moment.
pub fn Announcements.periods(self) -> List<Period> {
  claim every period in @latest { result.has(period) }

  if @previous == @latest { @latest } else { @latest + @previous }
}
