// Keys and messages on a real screen. view.tests has many more, without a terminal.
import server/scenarios
import ./helpers {
  graded_arguments, left, press, quit, right, saved_events, saved_grades, saved_pairs, screen,
  start, up, with_example,
}

test "Right and Left switch lists, but in the picker Left moves through the text" with scenarios {
  with_example(() => {
    process = start(graded_arguments)
    press(process, right, "14-4 Street night")
    press(process, left, "test_chart")
    expect not screen(process).contains("14-4 Street night")

    press(process, "\rwde{left}{left}i", "Pair a001c0 with")
    scenarios.wait(1s)
    expect screen(process).lines().any(line => line.replace("│", "").trim() == "wide")
    press(process, "\r", "Paired a001c0 with event 001.")
    expect quit(process) == 0 and saved_pairs() == ["001 a001c0"]
  })
}

test "unpairing, removing and undoing each say what they did" with scenarios {
  with_example(() => {
    process = start(graded_arguments)
    press(process, "\rwide\r{up}x", "Unpaired a001c0.")
    press(process, "u", "Undone: Unpaired a001c0.")
    press(process, "\tx", "Unpaired event 001.")
    press(process, "ud", "Remove event 001, and any pairing that it has?")
    press(process, "y", "Removed event 001.")
    press(process, "u", "Undone: Removed event 001.")
    expect quit(process) == 0 and saved_pairs() == ["001 a001c0"]
    expect saved_events("removed event") == [] and saved_grades("removed grade") == []
  })
}
