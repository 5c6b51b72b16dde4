// The operator's file of busy periods, which may be edited while the program runs.
import io
import ./busy { Period }

pub type Announcements { file: Path?, latest: List<Period>, previous: List<Period> }

pub fn Announcements.open(file: Path?) -> Announcements {
  var announcements = Announcements { file, latest: [], previous: [] }
  announcements.reload()
  announcements
}

pub fn Announcements.reload(edit self) {
  // If this fails, the periods stay as they were. If not, they're those that it has just parsed.
  claim if fails { @latest == old @latest and @previous == old @previous }
  claim if succeeds and @file is not none {
    @previous == old @latest and last busy.parse returned periods and periods == @latest
  }

  file = @file else return

  // A pipe would be empty from the second reading on, which would withdraw every period.
  if io.stat(file) is some(stat) and stat.kind is not :file { fail io.error(file, :not_file) }
  periods = busy.parse(io.read_text(file))
  @previous = replace(edit @latest, periods)
}

// A period stays until two readings in a row lack it, since a file that's being rewritten in place
// is empty for a moment.
pub fn Announcements.periods(self) -> List<Period> {
  claim every period in @latest { result.has(period) }
  claim every period in @previous { result.has(period) }
  claim every period in result { @latest.has(period) or @previous.has(period) }

  if @previous == @latest { @latest } else { @latest + @previous }
}
