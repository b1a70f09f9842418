// Ranks events against what the editor has typed, or against a grade's identifier.
import idmap { Id }
import unicode
import extra/fuzzy
import ./board { Board, Grade }
import ./edl { Event }

// The byte offsets of the characters that matched.
pub data Highlights { reel: List<Size>, clip: List<Size> }

// Returns the events that the grade may be paired with, the best first. Typed text narrows the
// list. With nothing typed, it has them all, and those that resemble the grade's identifier lead.
pub fn rank(board: Board, grade: Id<Grade>, typed: Str) -> List<Id<Event>> {
  claim every event in result { board.events.has(event) and board.can_pair(grade, event) }

  query = query_for(board.grades.at(grade), typed)
  var scored = board.event_order
    .filter(event => board.can_pair(grade, event))
    .map(event => (event, query.score(searched_text(board.events.at(event)))))
  if not typed.is_blank() { scored.retain(((_, score)) => score is not none) }

  // A truncated name ties with its neighbors, and then an event that needs a grade is likelier.
  scored.sort_by(((event, score)) => {
    (score is none, -(score else 0), board.grade_of(event) is not none)
  })

  scored.map(((event, _)) => event)
}

pub fn highlights(grade: Grade, typed: Str, event: Event) -> Highlights {
  offsets = query_for(grade, typed).match_offsets(searched_text(event))
  clip_start = event.reel.size + 1
  Highlights {
    reel: offsets.filter(at => at < event.reel.size),
    clip: offsets.filter_map(at => Size.of(at - clip_start)),
  }
}

// Tools often join the reel and the clip into one identifier, in this order.
fn searched_text(event: Event) -> Text { "{event.reel} {event.clip}" }

// Tools change case and punctuation, so neither has to match. A capital would make case count.
fn query_for(grade: Grade, typed: Str) -> fuzzy.Query {
  wanted = if typed.is_blank() { grade.correction.identifier[..] } else { typed }
  fuzzy.query(unicode.lower(wanted).split_in(punctuation).list().join(""))
}

const punctuation = ascii_set("_-./\\:~")
