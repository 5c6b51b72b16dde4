// Tells the operator the plan and its troubles, without repeating them at every look.
import printf
import unicode
import ./outlook { Fate, Prospect }
import ./policy { Policy }
import ./pool { Health, Pool, ProcessId, Uptime }

pub type Reporter {
  shown: Map<ProcessId, Prospect> = Map(),
  shown_at: Uptime? = none,
  // The workers that were last said to be overrunning.
  warned: Set<ProcessId> = Set(),
  troubles: List<Text> = [],
}

pub fn Reporter.new() -> Reporter { Reporter {} }

// Takes all that's wrong now, and returns a message for each thing that wasn't wrong last time.
pub fn Reporter.note_troubles(edit self, take troubles: List<Text>) -> List<Text> {
  fresh = troubles.filter(trouble => not @troubles.has(trouble))
  @troubles = troubles
  fresh.map(trouble => "warning: {printf.replace_control_chars(trouble)}")
}

// Returns the messages that this plan calls for. An overrun is told at once. The whole plan is told
// at most five times a window, since workers with like deadlines can change places at every look.
pub fn Reporter.note_plan(
  edit self,
  prospects: [Prospect],
  pool: Pool,
  policy: Policy,
) -> List<Text> {
  var messages = List<Text>()
  for prospect in prospects {
    if prospect.will_overrun and @warned.add(prospect.worker.id) {
      messages.push("overrun: {overrun_text(prospect, pool.date)}")
    }
  }

  is_too_soon = @shown_at is some(last) and pool.now - last < policy.window / 5
  if @shown_at is none or (not is_too_soon and @has_news(prospects, pool, policy)) {
    messages.push("plan: {plan_text(prospects, policy)}")
    @shown = Map.of(prospects, prospect => (prospect.worker.id, prospect))
    @shown_at = pool.now
    @warned = Set.of(prospects.filter(each => each.will_overrun).map(each => each.worker.id))
  }

  messages
}

fn Reporter.has_news(self, prospects: [Prospect], pool: Pool, policy: Policy) -> Bool {
  prospects.size != @shown.size or prospects.any(prospect => {
    before = @shown.get(prospect.worker.id) else return true
    prospect.will_overrun != @warned.has(prospect.worker.id)
      or prospect.will_overrun != before.will_overrun
      or prospect.is_marked != before.is_marked
      or health_mark(prospect.health) != health_mark(before.health)
      or has_changed(before.fate, prospect.fate, pool.date, policy)
  })
}

// A turn has changed if it has moved by a turn's length, and by a tenth of the wait for it.
fn has_changed(before: Fate, after: Fate, now: Moment, policy: Policy) -> Bool {
  (:retires(was), :retires(start)) = (before, after) else return before != after
  (start - was).abs() > max(policy.turn_length(), (start - now) / 10)
}

fn overrun_text(prospect: Prospect, now: Moment) -> Text {
  ceiling_at = prospect.ceiling_at else panic("an overrun has a time")
  event = if ceiling_at <= now {
    "has reached its ceiling"
  } else {
    "will reach its ceiling at {date_text(ceiling_at)}"
  }

  "worker {prospect.worker.id.pid} {event} ({fate_text(prospect.fate)})"
}

fn fate_text(fate: Fate) -> Text {
  match fate {
    :warming => "warming up"
    :stopped => "suspended"
    :leaving => "asked to exit"
    :perhaps_asked => "may have been asked"
    :measuring => "measuring"
    :steady => "not growing"
    :retires(start) => "retires at {date_text(start)}"
    :cannot_be_spared => "can't be spared from the minimum"
    :held_up => "held up by a failing replacement"
  }
}

table health_mark(health: Health) -> Str {
  :unchecked           => ", UNCHECKED"
  :failing(_)          => ", FAILING"
  :warming or :passing => ""
}

fn plan_text(prospects: [Prospect], policy: Policy) -> Text {
  ready = prospects.count(
    each => each.health is :passing and not (each.fate is :stopped | :leaving | :perhaps_asked)
  )
  summary = "{ready} of {prospects.size} workers are ready, and the minimum is {policy.minimum}"
  if prospects.is_empty() { summary } else { "{summary}\n{table_text(prospects)}" }
}

fn table_text(prospects: [Prospect]) -> Text {
  var rows: List<List<Text>> = [["", "pid", "memory", "per minute", "ceiling at", "plan"]]
  for prospect in prospects {
    rows.push([
      "",
      "{prospect.worker.id.pid}",
      "{megabytes(F64(prospect.worker.memory))}",
      prospect.rate.map(rate => megabytes(rate * 60.0)) else "-",
      prospect.ceiling_at.map(date => date_text(date)) else "-",
      fate_text(prospect.fate)
        + health_mark(prospect.health)
        + (if prospect.is_marked { ", MARKED" } else { "" })
        + if prospect.will_overrun { ", OVERRUNS" } else { "" },
    ])
  }

  unicode.format_table(rows, [:left, :right, :right, :right]).trim_end()
}

fn megabytes(bytes: F64) -> Text { "{(bytes / 1_048_576.0).to_fixed(1)}M" }
pub fn date_text(date: Moment) -> Text { "{date.round_down(1s)}".replace(".000Z", "Z") }
