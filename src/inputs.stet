// Reads the files that the command line names.
import cli
import io
import ./board { Board }
import ./cdl { Correction }
import ./edl

// Why the program can't start or finish, as it's told to the user.
pub data Failure { message: LogLine }

pub fn load_board(edit_list: cli.File, grade_files: [cli.File]) -> Board {
  edit_text = read_text(edit_list)
  events = edl.read_events(edit_text) catch e {
    fail Failure { message: "can't read the edit list {edit_list}: {e}" }
  }

  var corrections = List<Correction>()
  for index, file in grade_files {
    // A file that two shell patterns both match would otherwise give each of its grades twice.
    if grade_files[..index].any(earlier => earlier.text() == file.text()) { continue }

    (whole, after_folder) = file.text().cut_last('/')
    document = read_text(file)
    found = cdl.read_corrections(document, after_folder else whole) catch e {
      fail Failure { message: "can't read the grades in {file}: {e}" }
    }

    corrections.append(found)
  }

  Board.new(corrections, events)
}

// Older editing systems write Latin-1.
fn read_text(file: cli.File) -> Text {
  bytes = io.read(file.path()) catch e { fail Failure { message: "{e}" } }
  bytes.utf8() else Text.from_latin1(bytes)
}
