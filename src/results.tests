import system { FakeDisk }
import ./samples { board_after }

with Fs, Disk, FileInfo, FileControl = FakeDisk.new()

fn saved() -> Text {
  io.read_text("out.csv") catch e { panic("{e}") }
}

test "however a save fails, the next one works" {
  var results = Results { own_versions: [] }
  results.save("out.csv", board_after([]))
  Fs.failing_changes = [Fs.changes_tried + each(0..10)]
  results.save("out.csv", board_after([:pair(0, 0)])) catch _ {}

  Fs.failing_changes = []
  latest = board_after([:pair(1, 1)])
  results.save("out.csv", latest)
  expect saved() == report.write_report(latest)
}

test "an earlier version that someone has put back isn't replaced" {
  var results = Results { own_versions: [] }
  results.save("out.csv", board_after([:pair(0, 0)]))
  earlier = saved()
  results.save("out.csv", board_after([]))
  io.save("out.csv", earlier)
  for _ in 0..2 {
    expect results.save("out.csv", board_after([])) fails io.Error { reason: :changed, .. }
  }

  expect saved() == earlier
}

test "a power cut leaves the old work or the new, and the new once a save has returned" {
  (before, after) = (board_after([:pair(0, 0)]), board_after([:pair(1, 1)]))
  var results = Results { own_versions: [] }, has_returned = true
  results.save("out.csv", before)
  Disk.power_loss_after = each(0..10)
  results.save("out.csv", after) catch _ { has_returned = false }
  Disk.restart(each(0..10))
  expect saved() == report.write_report(after)
    or (not has_returned and saved() == report.write_report(before))
}
