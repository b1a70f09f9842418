// Loads and saves the file of results.
import cli
import file_changes
import io
import ./board { Board }
import ./inputs { Failure }
import ./report
import ./resume

// What this run knows of the file. It's Frozen because the interface copies its state for every
// key.
pub type Results {
  // What this run read or last saved. After a failed save, the file may hold either of two.
  own_versions: List<Frozen<List<u8>>>,
}

// Puts the file's work back on a new board. A missing file has none.
pub fn Results.open(file: cli.File, edit board: Board, drops_stale: Bool) -> Results {
  // The run goes on only if nothing in the file would be lost, or the editor has said to drop the
  // rest.
  claim if succeeds {
    any resume.restore(_, _) returned stale { stale.is_empty() or drops_stale }
  }

  // The only file that this run may replace is the one whose rows it put back.
  claim before resume.restore(_, rows) {
    last file_changes.snapshot(_, _) returned found
      and (found.bytes else []).utf8() is some(text)
      and report.read_report(text) == rows
  }

  claim if succeeds {
    last file_changes.snapshot(_, _) returned found
      and every version in result.own_versions { version.value == (found.bytes else []) }
  }

  claim file_changes.snapshot.calls.size <= 1

  snapshot = file_changes.snapshot(file.path()) catch e { fail Failure { message: "{e}" } }
  bytes = snapshot.bytes else []
  text = bytes.utf8() else fail Failure { message: "can't resume from {file}: it isn't UTF-8" }
  rows = report.read_report(text) catch e {
    fail Failure { message: "can't resume from {file}: {e}" }
  }

  stale = resume.restore(edit board, rows)
  for row in stale.sorted_by(each => each.line) {
    Log.line("gradematch: {file} line {row.line}: {row.misfit}")
  }

  if not stale.is_empty() and not drops_stale {
    fail Failure {
      message: "nothing was changed. To go on without what's named above, add --drop-stale",
    }
  }

  Results { own_versions: [Frozen.of(bytes)] }
}

// Replaces the whole file at once. Fails with `changed` if it holds someone else's work, as it does
// after another run or a spreadsheet has saved it.
pub fn Results.save(edit self, path: Path, board: Board) {
  claim never uses files except [file_changes.snapshot, file_changes.Snapshot.replace_if_unchanged]
  claim before file_changes.Snapshot.replace_if_unchanged(expected, target, contents, _) {
    target == path
      and contents == report.write_report(board).bytes
      and (expected.bytes is none or (expected.bytes is some(found) and (old self).is_own(found)))
  }

  claim if succeeds { file_changes.Snapshot.replace_if_unchanged returned _ }

  // Someone else's work never comes to count as this run's.
  claim every version in @own_versions {
    version.is_empty()
      or (old self).is_own(version)
      or version.value == report.write_report(board).bytes
  }

  snapshot = file_changes.snapshot(path)
  if snapshot.bytes is some(found) and not @own_versions.any(version => version.value == found) {
    fail io.error(path, :changed)
  }

  // A save that reports a failure may still have replaced the file.
  contents = Frozen.of(report.write_report(board).into_bytes())
  @own_versions = [Frozen.of(snapshot.bytes else []), contents]
  snapshot.replace_if_unchanged(path, contents)
  @own_versions = [contents]
}

spec fn Results.is_own(self, contents: [u8]) -> Bool {
  any version in @own_versions { version.value == contents }
}
