// Saving the CSV, whatever goes wrong.
import unix
import server/scenarios {
  becomes_true, main_host, read_file, set_disk_fault, start_command, write_file,
}
import ./helpers {
  a001c0, arguments, edit_list, grades, press, quit, run_keys, saved_pairs, screen, start,
  with_example,
}

test "changes and undos are saved without quitting" with scenarios {
  with_example(() => {
    process = start()
    process.type_text("\r\r\r\r")
    expect becomes_true(5s, () => saved_pairs().size == 2)
    process.type_text("u")
    expect becomes_true(5s, () => saved_pairs() == ["001 a001c0"])
    expect quit(process) == 0
  })
}

test "the file isn't written again while nothing changes" with scenarios {
  with_example(() => {
    process = start()
    process.type_text("\r\r")
    scenarios.wait(1s)
    changes = main_host().edit_disk(disk => disk.changes_tried)
    process.type_text("n\t")
    scenarios.wait(5s)
    expect main_host().edit_disk(disk => disk.changes_tried) == changes and quit(process) == 0
  })
}

test "work is saved at a signal, and the next run carries on from it" with scenarios {
  with_example(() => {
    first = start()
    press(first, "\r\r", "Paired a001c0")
    (signal, exit_code): (unix.SignalKind, Int) = each((:term, 143), (:hup, 129))
    first.signal(signal)
    expect first.wait_for_exit(1m) == exit_code and saved_pairs() == ["001 a001c0"]

    second = start()
    press(second, "n\r\r", "Grades: 4 of 6 unmatched")
    expect quit(second) == 0 and saved_pairs() == ["001 a001c0", "003 b001_TOM"]
  })
}

test "work is saved if the keyboard goes away" with scenarios {
  with_example(() => {
    process = start()
    press(process, "\r\r", "Paired a001c0")
    process.close_input()
    expect process.wait_for_exit(1m) is not none and saved_pairs() == ["001 a001c0"]
  })
}

test "a change outlasts a power cut half a second later" with scenarios {
  with_example(() => {
    process = start()
    press(process, "\r\r", "Paired a001c0")
    scenarios.wait(500ms)
    scenarios.power_loss()
    expect saved_pairs() == ["001 a001c0"]
  })
}

test "it doesn't start if the results can't be written" with scenarios {
  with_example(() => {
    process = start_command("-o lost/o.csv reel1.edl grades.ccc", has_terminal: true)
    expect process.wait_for_exit(1m) == 1
    expect (process.terminal_output() + process.stderr()).contains("can't save the results")
  })
}

test "a failed save is shown, and tried again until it works" with scenarios {
  with_example(() => {
    process = start()
    set_disk_fault(each(:full, :error))
    press(process, "\r\r", "Not saved")
    set_disk_fault(:ok)
    expect becomes_true(5s, () => not screen(process).contains("Not saved"))
    expect saved_pairs() == ["001 a001c0"] and quit(process) == 0
  })
}

test "whatever fails during a save, the file has the old work or the new" with scenarios {
  with_example(() => {
    _ = run_keys(arguments, "\r\r")
    process = start()
    var exit_code: Int? = none
    simulate(() => {
      process.type_text("n\r\rq")
      exit_code = process.wait_for_exit(1m)
    })

    process.signal(:kill)
    expect saved_pairs() == ["001 a001c0", "003 b001_TOM"]
      or (exit_code != 0 and saved_pairs() == ["001 a001c0"])
  })
}

test "someone else's edit is kept, and saving goes on once it's moved away" with scenarios {
  with_example(() => {
    process = start()
    write_file("o.csv", "my notes")
    press(process, "\r\r", "Rename it")
    expect read_file("o.csv") == "my notes"
    scenarios.remove_file("o.csv")
    expect quit(process) == 0 and saved_pairs() == ["001 a001c0"]
  })
}

test "of two runs at once, one saves and the other prints its work" with scenarios {
  with_example(() => {
    (first, second) = (start(), start())
    first.type_text("\rwide\rq")
    second.type_text("\rgulls\rq")
    codes = (first.wait_for_exit(1m), second.wait_for_exit(1m))
    expect (codes, saved_pairs()) == ((0, 1), ["001 a001c0"])
      or (codes, saved_pairs()) == ((1, 0), ["008 a001c0"])

    loser = if codes.0 == 1 { first } else { second }
    expect loser.terminal_output().contains("status,event,reel")
  })
}

test "results that can't be saved are printed whole, and can't control the terminal"
    with scenarios {
  with_example(() => {
    write_file("reel1.edl", edit_list.replace("Gulls", "Gulls\x1b]0;title\x07"))
    process = start()
    process.type_text("\r\r")
    expect becomes_true(5s, () => saved_pairs().size == 1)
    work = read_file("o.csv") else ""
    write_file("o.csv", "my notes")
    expect quit(process) == 1 and read_file("o.csv") == "my notes"

    printed = process.terminal_output()
    expect work.lines().all(line => printed.contains(line.cut('\x1b').0))
    expect not printed.contains("\x1b]0;title")
  })
}
