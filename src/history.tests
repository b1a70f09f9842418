import random
import ./samples { Step, sample_corrections, sample_event, sample_events, take_step }

// The spec's rules, on plain lists. A step is made on a copy, and kept only if the rules still
// hold.
type Model {
  cut: List<Event>,
  pairs: List<(Int, Int)> = [],
  shared_scenes: List<Text?> = [none, none, none],
  grades: List<Int> = [0, 1, 2],
  events: List<Int> = [0, 1, 2, 3],
}

fn Model.follows_rules(self) -> Bool {
  @pairs.all(((grade, event)) => {
    fits = if @shared_scenes[grade] is some(scene) {
      @cut[event].scene == scene
    } else {
      @pairs.count(pair => pair.0 == grade) == 1
    }

    fits
      and @pairs.count(pair => pair.1 == event) == 1
      and @grades.has(grade)
      and @events.has(event)
  })
}

fn Model.after(self, step: Step) -> Model? {
  var next = copy self
  match step {
    :pair(grade, event) => {
      next.pairs.retain(((g, e)) => e != event and (g != grade or @shared_scenes[g] is not none))
      next.pairs.push((grade, event))
    }
    :unpair_grade(grade) | :remove_grade(grade) => {
      at = try @grades.find(grade)
      next.pairs.retain(pair => pair.0 != grade)
      if step is :remove_grade(_) { _ = next.grades.remove(at) }
    }
    :unpair_event(event) | :remove_event(event) => {
      at = try @events.find(event)
      next.pairs.retain(pair => pair.1 != event)
      if step is :remove_event(_) { _ = next.events.remove(at) }
    }
    :share(grade, scene) => next.shared_scenes[@grades[try @grades.find(grade)]] = scene.text
    :unshare(grade) => next.shared_scenes[@grades[try @grades.find(grade)]] = none
    :fill_scene(grade) => {
      scene = try @shared_scenes[@grades[try @grades.find(grade)]]
      for event in @events {
        if @cut[event].scene == scene and @pairs.all(pair => pair.1 != event) {
          next.pairs.push((grade, event))
        }
      }
    }
    :fill_takes(grade) => {
      own = @pairs.filter(pair => pair.0 == grade).map(pair => @cut[pair.1])
      scene = @shared_scenes[grade] else try (try own.first()).scene
      next.shared_scenes[grade] = scene
      for event in @events {
        shot = @cut[event]
        if shot.clip != ""
            and own.any(other => (other.reel, other.clip) == (shot.reel, shot.clip)) {
          // Each one stays only if the rules allow it.
          next.pairs.push((grade, event))
          if not next.follows_rules() { _ = next.pairs.pop() }
        }
      }

      if next.pairs == @pairs { return none }
    }
  }

  if next.follows_rules() { next } else { none }
}

fn expect_same(board: Board, start: Board, model: Model) {
  expect board.grade_order == model.grades.map(at => start.grade_order[at])
  expect board.event_order == model.events.map(at => start.event_order[at])
  expect board.removed_grades.size == 3 - model.grades.size
  expect board.removed_events.size == 4 - model.events.size
  for at, event in start.event_order {
    pair = model.pairs.first_where(pair => pair.1 == at)
    expect board.grade_of(event) == pair.map(found => start.grade_order[found.0])
  }

  for at in model.grades {
    expect board.grades.at(start.grade_order[at]).shared_scene == model.shared_scenes[at]
  }
}

// A step of none is an undo.
fn expect_agreement(cut: [Event], steps: [Step?]) {
  start = Board.new(sample_corrections(), cut)
  var history = History.new(start), model = Model { cut }, earlier = List<Model>()
  for maybe_step in steps {
    if maybe_step is some(step) {
      next = model.after(step)
      expect take_step(edit history, start, step) == (next is not none)
      if next is some(accepted) { earlier.push(replace(edit model, accepted)) }
    } else {
      expect (history.undo() is none) == earlier.is_empty()
      model = earlier.pop() else Model { cut }
    }

    expect_same(history.board, start, model)
  }
}

test "changes and undos agree with a plain model" (steps: List<Step?>) {
  expect_agreement(sample_events(), steps)
}

// Most of the events are alike, so that there's often a take to fill.
fn drawn_cut(seed: Int) -> List<Event> {
  var rng = random.new(seed)
  reels = ["A001", "A001", "A001", "B001"]
  clips = ["wide", "wide", "wide", "close", ""]
  scenes: List<Text?> = ["12", "12", "12", "12", "14", none]
  List.filled_by(4, at => {
    sample_event(at + 1, reels[rng.below(4)], clips[rng.below(5)], scenes[rng.below(6)])
  })
}

test "so does filling a take after each pairing, on any cut" (seed: Int, steps: List<Step?>) {
  var with_fills = List<Step?>()
  for step in steps {
    with_fills.push(step)
    if step is some(:pair(grade, _)) { with_fills.push(:fill_takes(grade)) }
  }

  expect_agreement(drawn_cut(seed), with_fills)
}
