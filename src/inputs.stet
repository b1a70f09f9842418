// Reads the files that the command line names.
import cli
import io
import ./board { Board }
import ./cdl { Correction }
import ./edl
import ./encoding { decode }

// Why the program can't start or finish, as it's told to the user.
pub data Failure { message: LogLine }

pub fn load_board(edit_list: cli.File, edit_bytes: [u8], grade_files: [cli.File]) -> Board {
  events = edl.read_events(edit_bytes) catch e {
    fail Failure { message: "can't read the edit list {edit_list}: {e}" }
  }

  var corrections = List<Correction>(), seen = Set<GradeFile>()
  for file in grade_files {
    // A file that two shell patterns both match would otherwise give each of its grades twice.
    grade_file = read_grade_file(file)
    if seen.has(grade_file) { continue }
    seen.add(grade_file)

    found = cdl.read_corrections(grade_file.document, grade_file.name) catch e {
      fail Failure { message: "can't read the grades in {file}: {e}" }
    }

    corrections.append(found)
  }

  Board.new(corrections, events)
}

// Two of these are equal if they're the same file, however its folder was spelled. The name counts
// because a grade may go by it, and the document because some network disks repeat inodes.
type GradeFile { name: Text, document: Text, device_and_inode: (Int, Int)? }

fn read_grade_file(file: cli.File) -> GradeFile {
  (whole, after_folder) = file.text().cut_last('/')
  stat = io.stat(file.path()) catch e { fail Failure { message: "{e}" } }
  GradeFile {
    name: after_folder else whole,
    document: decode(read_bytes(file)),
    device_and_inode: stat.map(found => (found.device, found.inode)),
  }
}

pub fn read_bytes(file: cli.File) -> List<u8> {
  io.read(file.path()) catch e { fail Failure { message: "{e}" } }
}
