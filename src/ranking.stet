// Ranks events against what the editor has typed, or against a grade's identifier.
import idmap { Id }
import text_search
import unicode
import extra/fuzzy
import ./board { Board, Grade }
import ./event { Event }

// The byte offsets of the characters that matched.
pub data Highlights { reel: List<Size>, clip: List<Size> }

// Returns the events that the grade may be paired with, the best first. Typed text narrows the
// list. With nothing typed, it has them all, and those that resemble the grade's identifier lead.
pub fn rank(board: Board, grade: Id<Grade>, typed: Str) -> List<Id<Event>> {
  claim every event in result { board.events.has(event) and board.can_pair(grade, event) }
  claim every event in board.event_order {
    if board.can_pair(grade, event) {
      (_, score) = with_score(board, query_for(board.grades.at(grade), typed), event)
      result.has(event) == (typed.is_blank() or score is not none)
    }
  }

  claim result.all_distinct(event => event)
  claim every later in 0..result.size {
    every earlier in 0..later {
      query = query_for(board.grades.at(grade), typed)
      may_precede(
        board,
        with_score(board, query, result[earlier]),
        with_score(board, query, result[later]),
      )
    }
  }

  query = query_for(board.grades.at(grade), typed)
  var scored = board.event_order
    .filter(event => board.can_pair(grade, event))
    .map(event => with_score(board, query, event))
  prove scored.all_distinct(pair => pair.0)
  prove every pair in scored {
    board.events.has(pair.0)
      and board.can_pair(grade, pair.0)
      and pair == with_score(board, query, pair.0)
  }

  prove every event in board.event_order {
    if board.can_pair(grade, event) { scored.has(with_score(board, query, event)) }
  }

  if not typed.is_blank() { scored.retain(((_, score)) => score is not none) }
  sort_best_first(board, edit scored)
  prove every pair in scored {
    board.events.has(pair.0)
      and board.can_pair(grade, pair.0)
      and pair == with_score(board, query, pair.0)
  }

  scored.map(((event, _)) => event)
}

// What's wanted. `letters` decides which events match, and `fragments` are each written `as_words`.
type Query { letters: fuzzy.Query, fragments: List<Text> }

// How well the words fit, and then how well the letters do. Higher is better.
type Score = (Int, Int)

// An event and its score, which is none if it doesn't match.
type Scored = (Id<Event>, Score?)

fn with_score(board: Board, query: Query, event: Id<Event>) -> Scored {
  (event, score_of(query, searched_text(board.events.at(event))))
}

// By their letters alone, 123-1 would fit "12-3" better than 12-3 does.
fn score_of(query: Query, name: Str) -> Score? {
  letter_score = try query.letters.score(name)
  words = "{as_words(name)} "
  word_score = query.fragments.sum(fragment => {
    if words.contains("{fragment} ") { 2 } else if words.contains(fragment) { 1 } else { 0 }
  })

  (word_score, letter_score)
}

// Puts a space before each word, so that "12A-3*" becomes " 12a 3".
fn as_words(text: Str) -> Text {
  var words = "", is_in_word = false
  for char in text_search.fold(text).chars {
    if ends_word(char) {
      is_in_word = false
    } else {
      if not is_in_word { words.push(' ') }
      words.push_char(char)
      is_in_word = true
    }
  }

  words
}

// Every punctuation mark and symbol ends a word, and not only the `ignored_marks`. Most characters
// are plain letters and digits, and it's slow to look those up.
fn ends_word(char: Char) -> Bool {
  char is not ('a'..='z' | '0'..='9')
    and (char.is_space() or unicode.is_punctuation_or_symbol(char))
}

fn sort_best_first(board: Board, edit scored: List<Scored>) {
  claim is_permutation(scored, old scored)
  claim every later in 0..scored.size {
    every earlier in 0..later { may_precede(board, scored[earlier], scored[later]) }
  }

  // A truncated name ties with its neighbors, and then an event that needs a grade is likelier.
  scored.sort_by(((event, score)) => {
    (word_score, letter_score) = score else (0, 0)
    (score is none, -word_score, -letter_score, board.grade_of(event) is not none)
  })
}

spec fn may_precede(board: Board, first: Scored, second: Scored) -> Bool {
  if first.1 == second.1 {
    board.grade_of(first.0) is none or board.grade_of(second.0) is not none
  } else {
    first.1 is some(better) and (second.1 is none or (second.1 is some(worse) and better > worse))
  }
}

pub fn highlights(grade: Grade, typed: Str, event: Event) -> Highlights {
  offsets = query_for(grade, typed).letters.match_offsets(searched_text(event))
  clip_start = event.reel.size + 1
  Highlights {
    reel: offsets.filter(at => at < event.reel.size),
    clip: offsets.filter_map(at => Size.of(at - clip_start)),
  }
}

// Tools often join the reel and the clip into one identifier, in this order. The ignored marks are
// made alike, since `fuzzy` would take a name with a slash for a path, and favor its end.
fn searched_text(event: Event) -> Text { replace_ignored_marks("{event.reel} {event.clip}", "_") }

// Neither case nor the ignored marks have to match. A capital would make case count.
fn query_for(grade: Grade, typed: Str) -> Query {
  wanted = if typed.is_blank() { grade.correction.identifier[..] } else { typed }
  Query {
    letters: fuzzy.query(replace_ignored_marks(unicode.lower(wanted), "")),
    fragments: wanted.words().map(fragment => as_words(fragment)),
  }
}

fn replace_ignored_marks(text: Str, replacement: Str) -> Text {
  text.split_in(ignored_marks).list().join(replacement)
}

// Tools swap these seven for each other, or drop them.
const ignored_marks = ascii_set("_-./\\:~")
