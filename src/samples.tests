// A small cut and its grades, for the tests of every module.
import ./board { Board }
import ./cdl { Correction }
import ./edl { Event }

pub fn sample_event(number: Int, reel: Str, clip: Str, scene: Text?) -> Event {
  Event {
    number: number.zero_pad(3),
    reel,
    clip,
    scene,
    source_in: "01:00:00:00",
    source_out: "01:00:01:00",
    record_in: "10:00:{number.zero_pad(2)}:00",
    record_out: "10:00:{(number + 1).zero_pad(2)}:00",
  }
}

pub fn sample_events() -> List<Event> {
  [
    sample_event(1, "A001C003", "Kitchen_wide", "12"),
    sample_event(2, "A001C007", "Kitchen_close", "12"),
    sample_event(3, "B002C001", "Street_night", "14"),
    sample_event(4, "DRONE01", "Aerial", none),
  ]
}

pub fn sample_corrections() -> List<Correction> {
  [
    Correction { identifier: "a001c0", file: "day1.ccc", saturation: "0.9" },
    Correction { identifier: "STREET", file: "day1.ccc", slope: "0.8 0.9 1.1" },
    Correction { identifier: "look_7", file: "look_7.cc", offset: "-0.01 0 0" },
  ]
}

pub fn sample_board() -> Board { Board.new(sample_corrections(), sample_events()) }

// Returns the position of each event's grade, or a dash, as in "0-1-".
pub fn pairings(board: Board) -> Text {
  board.event_order
    .map(event => {
      grade = board.grade_of(event) else return "-"
      "{board.grade_order.find(grade) else panic("a pairing's grade is missing")}"
    })
    .join("")
}
