// Single rounds, in which something changes between the plan and the request. Whole nights are in
// nights/.
import io
import ./pretend/night { requests, turn_file }
import ./samples { checked, checking_policy, id, pool_at, usual_policy, worker }

with night

// As a new run does, this takes up any turn that's on record.
fn new_watch() -> Watch {
  io.make_folders("state")
  logbook = turn_file()
  current = logbook.load()
  Watch { announcements: Announcements.open(none), logbook, marks: Marks.new("state"), current }
}

test "a crash just after the plan was made stops the request" {
  var watch = new_watch()
  Host.look.answer_next(:seen(pool_at(1h, [worker(11, 0s, 1000), worker(12), worker(13)])))
  Host.look.answer_next(:seen(pool_at(1h, [worker(11, 0s, 1000), worker(12)])))
  _ = watch.round(usual_policy())
  expect Host.look.calls.size == 2 and requests() == "" and watch.logbook.load() is none
}

test "a failing worker that passes just after the plan was made isn't asked" {
  var watch = new_watch()
  others = [12, 13].map(pid => checked(worker(pid), 1h))
  Host.look.answer_next(:seen(pool_at(1h, [checked(worker(11), 1h, 10m)] + others)))
  Host.look.answer_next(:seen(pool_at(1h, [checked(worker(11), 1h)] + others)))
  _ = watch.round(Policy { ..checking_policy(), replace_after: 1m })
  expect Host.look.calls.size == 2 and requests() == "" and watch.logbook.load() is none
}

test "a mark that's removed just after the plan was made isn't carried out" {
  Fs.write_file("state/retire-11", [])
  var watch = new_watch()
  pool = pool_at(1h, [worker(11), worker(12), worker(13)])
  watch.follow_marks(watch.read_marks(), pool)
  io.remove("state/retire-11")
  watch.begin_turn(id(11), pool, usual_policy())
  expect requests() == "" and io.list_names("state").is_empty()
}

test "a failing replacement that isn't asked after all leaves the turn's record as it was" {
  begun = Turn.begin(id(11), pool_at(0s, [worker(11)]))
  current = Turn { ..begun, request: :sent(none), also_awaited: [id(7)] }
  var watch = Watch { ..new_watch(), current }
  Host.look.answer_next(:seen(pool_at(1h, [checked(worker(12, 1s), 1h, 10m)])))
  Host.look.answer_next(:failed("too many open files"))
  _ = watch.round(Policy { ..checking_policy(), replace_after: 1m })
  expect Host.look.calls.size == 2 and requests() == ""
  expect watch.logbook.load() == Turn { ..current, refill: :done(1s) }
}

test "if a failing replacement is taken as never asked, the turn that was waiting for it goes on" {
  policy = Policy { ..checking_policy(), minimum: 0, replace_after: 1m }
  io.make_folders("state")
  begun = Turn.begin(id(11), pool_at(0s, [worker(11), worker(13)]))
  turn_file().save(Turn { ..begun, request: :sent(none) })

  // The first run stops between the record and the request.
  var watch = new_watch()
  failing = pool_at(1h, [checked(worker(12, 1s), 1h, 10m), checked(worker(13), 1h)])
  for _ in 0..2 { Host.look.answer_next(:seen(failing)) }
  Host.ask_to_exit.answer_next(:failed("denied"))
  expect watch.round(policy) fails Stop.cannot_signal(12, "denied")

  // The second has no result for worker 12, and worker 13 is at its ceiling.
  watch = new_watch()
  for now in [2h, 2h, 2h + 10s, 2h + 11s] {
    Host.look.answer_next(:seen(pool_at(now, [worker(12, 1s), checked(worker(13, 0s, 1000), now)])))
  }

  for _ in 0..3 { _ = watch.round(policy) }
  expect Host.ask_to_exit.calls.size == 1 and new_watch().current?.worker == id(11)
}
