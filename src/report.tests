import ./cdl { Correction }
import ./samples { Step, board_after }

test "the report has the pairs, then the unmatched, then the removed" {
  board =
    board_after([:share(0, :kitchen), :pair(0, 1), :pair(0, 0), :remove_grade(2), :remove_event(3)])
  expect csv.rows(write_report(board), ',').map(cells => cells.join(",")) == [
    "status,event,reel,clip,source_in,source_out,record_in,record_out,scene,"
      + "grade,asc_sop,asc_sat,occurrence,grade_file,shared_scene",
    "paired,001,A001C003,Kitchen_wide,01:00:00:00,01:00:01:00,10:00:01:00,10:00:02:00,12,"
      + "a001c0,(1 1 1)(0 0 0)(1 1 1),0.9,1,day1.ccc,12",
    "paired,002,A001C007,Kitchen_close,01:00:00:00,01:00:01:00,10:00:02:00,10:00:03:00,12,"
      + "a001c0,(1 1 1)(0 0 0)(1 1 1),0.9,1,day1.ccc,12",
    "unmatched grade,,,,,,,,,STREET,(0.8 0.9 1.1)(0 0 0)(1 1 1),1,1,day1.ccc,",
    "unmatched event,003,B002C001,Street_night,01:00:00:00,01:00:01:00,10:00:03:00,10:00:04:00,14,,,,,,",
    "removed grade,,,,,,,,,look_7,(1 1 1)(-0.01 0 0)(1 1 1),1,1,look_7.cc,",
    "removed event,004,DRONE01,Aerial,01:00:00:00,01:00:01:00,10:00:04:00,10:00:05:00,,,,,,,",
  ]
}

test "the file accounts for every grade and event, and obeys the rules" (steps: List<Step>) {
  rows = csv.rows(write_report(board_after(steps)), ',')
  for number in ["001", "002", "003", "004"] { expect rows.count(cells => cells[1] == number) == 1 }
  for identifier in ["a001c0", "STREET", "look_7"] {
    own = rows.filter(cells => cells[9] == identifier)
    expect own.size >= 1
    expect own.size == 1 or own.all(cells => cells[0] == "paired" and not cells[14].is_empty())
    expect own.all(cells => cells[0] != "paired" or cells[14].is_empty() or cells[14] == cells[8])
  }
}

test "a name can't run as a formula" {
  board = Board.new([Correction { identifier: "=1+1", file: "a.cc" }], [])
  expect write_report(board).contains("'=1+1")
}

test "another file, or a report with other columns or statuses, isn't read" {
  written = write_report(board_after([]))
  expect read_report("TITLE: REEL 1") fails NotAReport { line: 1 }
  expect read_report(written.replace("shared_scene", "shared_scene,notes")) fails NotAReport {
    line: 1,
  }

  expect read_report(written.replace("unmatched event", "done")) fails NotAReport { line: 5 }
  expect read_report(written + "paired,001\n") fails NotAReport { line: 9 }
  expect read_report(written.trim_end() + ",a note") fails NotAReport { line: 8 }
  expect read_report("") == []
}
