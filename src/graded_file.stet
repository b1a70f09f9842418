// Writes the graded edit list, and guards whatever is in its place.
import cli
import file_changes { Snapshot }
import file_details
import io
import ./board { Board }
import ./edl
import ./graded { EditList, LineKeys }
import ./inputs { Failure }

// The run's other files, which the graded list may never be.
pub data OtherFiles { edit_list: cli.File, grades: List<cli.File>, results: cli.File }

pub type GradedFile { file: cli.File, others: OtherFiles, list: EditList, keys: LineKeys }

type Refusal = edit_list | grade_file | results | not_a_file | not_a_copy | mixed_encodings

Refusal is Shown {
  fn text(self) -> LogLine {
    match self {
      :edit_list => "it's the edit list"
      :grade_file => "it's a grade file"
      :results => "it's the CSV"
      :not_a_file => "it isn't a plain file"
      :not_a_copy => "it isn't empty or a copy of this edit list. Delete it, or choose a new name"
      :mixed_encodings =>
        "the edit list mixes encodings, and would be read differently without its old grades"
    }
  }
}

// Fails if the file may not be replaced. It changes nothing.
pub fn GradedFile.open(file: cli.File, take others: OtherFiles, edit_bytes: [u8]) -> GradedFile {
  {
    list = EditList.new(edit_bytes)
    if not list.reads_the_same_without_grades(edl.read_events(edit_bytes)) {
      fail Refusal.mixed_encodings
    }

    opened = GradedFile { file, others, list, keys: edl.read_line_keys(edit_bytes) }
    _ = opened.check()
    opened
  } catch e {
    fail Failure { message: "can't write the graded list to {file}: {e}" }
  }
}

// Replaces the whole file at once, if it still may, and says what it wrote.
pub fn GradedFile.save(self, board: Board) {
  claim never uses files except [files.read, Snapshot.replace_if_unchanged]
  claim before Snapshot.replace_if_unchanged(expected, target, contents, _) {
    target == @file.path()
      and contents == @list.with_grades(@keys, board)
      and last GradedFile.check returned checked
      and checked == expected
  }

  claim if succeeds { Snapshot.replace_if_unchanged returned _ }

  @check().replace_if_unchanged(@file.path(), @list.with_grades(@keys, board)) catch e {
    fail Failure { message: "the CSV is saved, but can't write the graded list to {@file}: {e}" }
  }

  Log.line("gradematch: {@file}: {board.pairs().size} of {board.events.size()} events graded")
  left_out = @list.old_grade_count()
  if left_out > 0 {
    Log.line("gradematch: {@file}: old grade comments left out: {left_out}")
  }
}

// Returns what's in the file, if that may be replaced.
fn GradedFile.check(self) -> Snapshot {
  claim if succeeds and result.bytes is some(found) {
    found.is_empty() or @list.is_copied_in(found)
  }

  claim if succeeds {
    io.is_same_file(@file.path(), @others.edit_list.path()) returned false
      and is_same_output(@file.path(), @others.results.path()) returned false
      and every grades in @others.grades {
        io.is_same_file(@file.path(), grades.path()) returned false
      }
  }

  path = @file.path()
  if io.is_same_file(path, @others.edit_list.path()) { fail Refusal.edit_list }
  for grades in @others.grades {
    if io.is_same_file(path, grades.path()) { fail Refusal.grade_file }
  }

  if is_same_output(path, @others.results.path()) { fail Refusal.results }

  // Reading a pipe could wait forever.
  if io.stat(path) is some(stat) and stat.kind is not :file { fail Refusal.not_a_file }
  snapshot = file_changes.snapshot(path)
  if snapshot.bytes is some(found) and not found.is_empty() and not @list.is_copied_in(found) {
    fail Refusal.not_a_copy
  }

  snapshot
}

// True if saves to the two paths would go to one file, even if it isn't there yet.
fn is_same_output(first: Path, second: Path) -> Bool {
  if io.stat(first) is not none or io.stat(second) is not none {
    return io.is_same_file(first, second)
  }

  // `is_within` doesn't follow a link to a missing file, but a save does.
  (a, b) = (file_details.resolve_link(first), file_details.resolve_link(second))
  io.is_within(a, b) and io.is_within(b, a)
}
