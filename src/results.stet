// Loads and saves the file of results.
import cli
import file_changes
import io
import ./board { Board }
import ./inputs { Failure }
import ./report
import ./resume

// What this run knows of the file. It's Frozen because the interface copies its state for every
// key.
pub type Results {
  // What this run read or last saved. After a failed save, the file may hold either of two.
  own_versions: List<Frozen<List<u8>>>,
}

// Puts the file's work back on a new board. A missing file has none.
pub fn Results.open(file: cli.File, edit board: Board, drops_stale: Bool) -> Results {
  snapshot = file_changes.snapshot(file.path()) catch e { fail Failure { message: "{e}" } }
  bytes = snapshot.bytes else []
  text = bytes.utf8() else fail Failure { message: "can't resume from {file}: it isn't UTF-8" }
  rows = report.read_report(text) catch e {
    fail Failure { message: "can't resume from {file}: {e}" }
  }

  stale = resume.restore(edit board, rows)
  for row in stale {
    Log.line("gradematch: {file} line {row.line}: {row.misfit.message}")
  }

  if not stale.is_empty() and not drops_stale {
    fail Failure { message: "nothing was changed. To go on without those lines, add --drop-stale" }
  }

  Results { own_versions: [Frozen.of(bytes)] }
}

// Replaces the whole file at once. Fails with `changed` if it holds someone else's work, as it does
// after another run or a spreadsheet has saved it.
pub fn Results.save(edit self, path: Path, board: Board) {
  snapshot = file_changes.snapshot(path)
  if snapshot.bytes is some(found) and not @own_versions.any(version => version.value == found) {
    fail io.error(path, :changed)
  }

  // A save that reports a failure may still have replaced the file.
  contents = Frozen.of(report.write_report(board).into_bytes())
  @own_versions = [Frozen.of(snapshot.bytes else []), contents]
  snapshot.replace_if_unchanged(path, contents)
  @own_versions = [contents]
}
