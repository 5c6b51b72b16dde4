import system { FakeDisk }

with Fs, Disk, FileInfo, FileControl = FakeDisk.new()

fn opened() -> Announcements {
  Fs.files["busy"] = "2027-11-02T20:00:00Z 2027-11-02T21:00:00Z".bytes
  Announcements.open("busy")
}

test "a period is withdrawn at the second reading without it" {
  var announcements = opened()
  Fs.files["busy"] = []
  announcements.reload()
  expect announcements.periods().size == 1
  announcements.reload()
  expect announcements.periods().is_empty()
}

test "a file that's spoiled or removed withdraws nothing" {
  var announcements = opened()
  Fs.files["busy"] = "tonight".bytes
  for _ in 0..2 { expect announcements.reload() fails busy.BadLine { .. } }
  io.remove("busy")
  for _ in 0..2 {
    expect announcements.reload() fails io.Error { reason: :missing, .. }
  }

  expect announcements.periods().size == 1
}
