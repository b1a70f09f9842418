// Decides whose name or scene each comment is. `name_owner` and `scene_owner` have the rules for
// cuts, dissolves and keys, and `named_repeats` has those for repeats. The names that are the
// sound's have been left out already, by `Block.picture_comments`.
import ../event { Event }
import ./fields { Comment, Label }
import ./groups { Block, Group }

// One clip in the picture, with what the comments say of it.
pub type Shot {
  // The event as its line has it, with no name or scene.
  bare: read Event,
  // The positions in the list of the lines that it's on.
  pub readonly lines: [Size],
  // From a FROM CLIP NAME or a TO CLIP NAME.
  name: Text = "",
  key_name: Text? = none,
  scene: Text? = none,
  first_scene_below_name: Text? = none,
}

// A KEY CLIP NAME outranks any name that a foreground took for want of a background.
pub fn Shot.event(self) -> Event { Event { ..@bare, clip: @key_name else @name, scene: @scene } }

fn Shot.is_black(self) -> Bool { @bare.is_black() }
fn Shot.needs_name(self) -> Bool { @name.is_empty() and not @is_black() }

// Returns a shot for each picture line of the group, and for each repeat with a name of its own.
pub fn shots_of(group: Group) -> List<Shot> {
  var shots = List<Shot>(), background: Size? = none
  for block in group.blocks {
    // Comments that follow only sound are the sound's.
    if block.pictures.is_empty() { continue }
    comments = Comments.new(block.picture_comments())
    start = shots.size
    is_continued = shots.last() is some(above) and is_outgoing_above(above, block, comments)
    for picture in block.pictures {
      if not picture.line.is_foreground() { background = shots.size }
      shots.push(Shot { bare: picture.line.event, lines: picture.positions })
    }

    roles = Roles {
      first: if is_continued { start - 1 } else { start },
      last: shots.size - 1,
      foreground: block.foreground.map(at => start + at),
      background,
      has_transition: block.pictures.any(picture => picture.line.transition != "C"),
      is_dissolve: block.pictures.any(picture => picture.line.is_dissolve()),
    }

    spare_names = give_names(edit shots, roles, comments)
    repeat_names = spare_names.first_items(block.repeats.size)
    repeats = named_repeats(edit shots[start..], block.repeats, repeat_names, comments)
    shots.append(repeats)
    give_scenes(edit shots, roles, comments, repeat_names)
  }

  shots
}

// One block's comments, and where each kind of name first appears among them, even if it's empty.
type Comments { all: List<read Comment>, from: Size?, to: Size?, key: Size? }

fn Comments.new(take all: List<read Comment>) -> Comments {
  from = all.find_where(comment => comment.label is :from_clip)
  to = all.find_where(comment => comment.label is :to_clip)
  key = all.find_where(comment => comment.label is :key_clip)
  Comments { all, from, to, key }
}

// True below a FROM CLIP NAME, and above any TO CLIP NAME.
fn Comments.is_below_name(self, position: Size) -> Bool {
  @from is some(from) and from < position < (@to else @all.size)
}

fn Comments.is_between_dissolve_names(self, position: Size) -> Bool {
  @to is not none and @is_below_name(position)
}

// A key's two names may come in either order.
fn Comments.is_between_key_names(self, position: Size) -> Bool {
  @from is some(from) and @key is some(key) and min(from, key) < position < max(from, key)
}

// The shots that one block's comments may be about, by their positions in the group.
type Roles {
  // This is the block's first line, or a dissolve's outgoing line just above the block.
  first: Size,
  // The block's last line.
  last: Size,
  foreground: Size?,
  // The latest line that isn't a foreground, which may be in an earlier block.
  background: Size?,
  has_transition: Bool,
  is_dissolve: Bool,
}

// A dissolve's outgoing line may be above comments of its own, and so in the block before. A line
// that's part of a key, or already has another name, isn't that one.
fn is_outgoing_above(above: Shot, block: Block, comments: Comments) -> Bool {
  has_other_name =
    comments.from is some(from) and above.name != "" and above.name != comments.all[from].value
  block.pictures[0].line.is_dissolve() and not block.follows_key and not has_other_name
}

// Returns the positions of the spare names. Those are the FROM CLIP NAME comments, other than the
// first, that found no shot to name.
fn give_names(edit shots: [Shot], roles: Roles, comments: Comments) -> List<Size> {
  var spare = List<Size>()
  for position, comment in comments.all {
    if comment.value.is_empty() { continue }
    if name_owner(comment.label, roles, shots) is some(at) {
      edit shot = shots[at]
      if comment.label is :key_clip {
        shot.key_name = comment.value
      } else {
        shot.name = comment.value
      }
    } else if comment.label is :from_clip and position != comments.from {
      spare.push(position)
    }
  }

  spare
}

// Returns the shot that a comment names, given the names that came above it.
fn name_owner(label: Label, roles: Roles, shots: [Shot]) -> Size? {
  match label {
    :from_clip => next_unnamed(roles, shots)
    // With no transition in the picture, a second name belongs to a crossfade in the sound.
    :to_clip => if roles.has_transition or shots[roles.last].name.is_empty() {
      roles.last
    } else {
      none
    }
    :key_clip => roles.foreground
    :scene => none
  }
}

// Lines are named in order, except that a key's background comes before its foreground.
fn next_unnamed(roles: Roles, shots: [Shot]) -> Size? {
  next = shots[roles.first..].find_where(shot => shot.needs_name()).map(at => roles.first + at)
  is_key_next = roles.foreground is not none and (next is none or next == roles.foreground)
  if is_key_next and roles.background is some(at) and shots[at].needs_name() { at } else { next }
}

// A repeat with a name of its own may be another shot. The first of these names is for the block's
// last repeat, and so on upward. Each new shot takes one line from the end of its original's, so
// that identical lines have their names in order, and the first name has any extra lines.
fn named_repeats(
  edit originals: [Shot],
  repeats: [Size],
  names: [Size],
  comments: Comments,
) -> List<Shot> {
  from originals

  var named = List<Shot>()
  for count, name in reverse names {
    edit original = originals[repeats[repeats.size - 1 - count]]
    last = original.lines.size - 1
    named.push(Shot {
      bare: original.bare,
      lines: original.lines[last..],
      name: comments.all[name].value,
    })

    original.lines = original.lines[..last]
  }

  named.reverse()
  named
}

type Scene { value: Str, is_below_name: Bool }

// `repeat_names` has the positions of the comments that named the shots after the block's lines.
fn give_scenes(edit shots: [Shot], roles: Roles, comments: Comments, repeat_names: [Size]) {
  // An outgoing clip's scenes may all have come in the block before, so it's always decided anew.
  outgoing = if roles.is_dissolve and comments.to is not none {
    outgoing_of(roles, shots)
  } else {
    none
  }

  var scenes = Map<Size, List<Scene>>()
  if outgoing is some(at) { scenes[at] = [] }
  for position, comment in comments.all {
    if comment.label is not :scene or comment.value.is_empty() { continue }

    // A repeat is a shot of its own only below its name.
    shots_above = shots[..=roles.last + repeat_names.partition_point(name => name < position)]
    at = scene_owner(position, comments, roles, shots_above) else continue
    scene = Scene { value: comment.value, is_below_name: comments.is_below_name(position) }
    scenes.get_or_insert(at, []).push(scene)
  }

  for at, own in scenes { shots[at].choose_scene(own, is_outgoing: at == outgoing) }
}

// Returns the shot that the scene comment at this position was written for.
fn scene_owner(position: Size, comments: Comments, roles: Roles, shots: [Shot]) -> Size? {
  // Between two names, it's the background's or the outgoing clip's.
  if comments.is_between_key_names(position) { return roles.background }
  if comments.is_between_dissolve_names(position) {
    // Under a single cut, the second name is the sound's, so the scene isn't between two clips.
    outgoing = outgoing_of(roles, shots)
    if roles.is_dissolve or outgoing is not none { return outgoing }
  }

  // Elsewhere in a key it's the foreground's, unless that's black and has no name.
  if roles.foreground is some(at) {
    return if comments.key is none and shots[at].is_black() { roles.background } else { at }
  }

  // Otherwise it's the last picture's: a cut's, the incoming clip's or what fades to black.
  roles.first + try shots[roles.first..].find_last_where(shot => not shot.is_black())
}

// Returns none if the outgoing clip is black, or has no line.
fn outgoing_of(roles: Roles, shots: [Shot]) -> Size? {
  at = shots.size - 2
  if at < roles.first or shots[at].is_black() { none } else { at }
}

// Of a shot's scenes the last counts, but an outgoing clip has the first that's below its name.
fn Shot.choose_scene(edit self, scenes: [Scene], is_outgoing: Bool) {
  if @first_scene_below_name is none
      and scenes.first_where(scene => scene.is_below_name) is some(first) {
    @first_scene_below_name = first.value
  }

  if is_outgoing and @first_scene_below_name is not none {
    @scene = @first_scene_below_name
  } else if scenes.last() is some(last) {
    @scene = last.value
  }
}
