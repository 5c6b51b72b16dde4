// What a test gets by saying `with night`.
import system { FakeDisk }
import ../pool { Host }
import ./newsroom { Newsroom }
import ./reader { Reader }

// Unless something is done, all three reach the ceiling at 900 s.
with Host = Newsroom.new([(100, 1), (100, 1), (100, 1)]),
  Fs, Disk, FileInfo, FileControl = FakeDisk.new(),
  Stdout = Reader.new()
