// Turns in the gaps between busy periods.
import ../pretend/machine
import ../pretend/supervisor { Request, announce, supervising }

with machine

test "gaps that have no room for a spare turn don't bring retirements forward" {
  announce(List.filled_by(100, i => (5s + i * 6s, 9s + i * 6s)))
  var supervisor = supervising([3, 3, 3, 3])
  supervisor.play("--min-ready 3 --busy busy", 310s, _ => {})
  expect supervisor.requests.map(request => request.at) == [279s, 285s, 291s, 297s]
  expect supervisor.asked().sorted() == [11, 12, 13, 14] and supervisor.overran.is_empty()
}

test "a turn is spared before a busy period that has room before it" {
  announce([(18s, 30s)])
  var supervisor = supervising([36, 0])
  supervisor.play("--min-ready 1 --busy busy", 30s, _ => {})
  expect supervisor.requests == [Request { pid: 11, at: 14.8s }]
}
