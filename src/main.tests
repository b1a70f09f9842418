// Starting and stopping the whole program. The other subjects' tests are in runs/.
import server/scenarios { read_file, run_command }
import ./runs/helpers {
  a001c0, arguments, grades, press, quit, refusal, saved_pairs, start, with_example,
}

test "the files are shown, and q quits" with scenarios {
  with_example(() => {
    process = start("{arguments} grades.ccc")
    press(process, "", "Grades: 6 of 6 unmatched")
    press(process, "\t", "14-4 Street night")
    expect quit(process) == 0
    expect read_file("o.csv")?.count("unmatched ") == 6 + 8
  })
}

test "it says why it can't start" with scenarios {
  with_example(() => {
    for (command, reason) in [
      (arguments, "can't use the terminal"),
      ("{arguments} lost.cc", "lost.cc"),
      ("-o o.csv grades.ccc reel1.edl", "no picture events"),
      ("{arguments} reel1.edl", "can't read the grades in"),
    ] {
      expect refusal(command, has_terminal: false).contains(reason)
    }

    expect run_command("-o o.csv reel1.edl").exit_code == 2
    expect read_file("o.csv") is none
  })
}

test "Ctrl-C saves, but isn't a success" with scenarios {
  with_example(() => {
    process = start()
    process.type_text("\r\r\x03")
    expect process.wait_for_exit(1m) == 130 and saved_pairs() == ["001 a001c0"]
  })
}

test "a key that closely follows Esc isn't lost" with scenarios {
  with_example(() => {
    process = start()
    process.type_text("\r\x1bq")
    expect process.wait_for_exit(1m) == 0
  })
}
