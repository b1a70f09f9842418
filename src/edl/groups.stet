// Gathers the lines that have one number into blocks, each with the comments that follow it.
import ./fields { Comment, EventLine }

// The event lines in a row that have one number. It's empty above a list's first event.
pub type Group { pub readonly number: Text? = none, pub readonly blocks: List<Block> = [] }

// Some event lines, and the name and scene comments that they share. A cut has one picture line,
// and a dissolve, a wipe or a key usually has two.
pub type Block {
  pub readonly pictures: List<Picture> = [],
  // Which of those pictures each repeated line repeats, in the list's order.
  pub readonly repeats: List<Size> = [],
  // Which of those pictures is a key's foreground. If several could be, it's the latest.
  pub readonly foreground: Size? = none,
  // Whether the nearest pictures above this block, in its group, are a key.
  pub readonly follows_key: Bool = false,
  has_sound: Bool = false,
  comments: List<Comment> = [],
}

// A line that has picture, with its position in the list and those of its repeats.
pub data Picture { line: EventLine, positions: List<Size> }

pub fn Group.new() -> Group { Group {} }

// A line below a name or scene comment starts a new block.
pub fn Group.add_line(edit self, take line: EventLine, position: Size) {
  match @blocks.last() {
    none => {
      @number = line.event.number
      @blocks.push(Block {})
    }
    some(above) => if not above.comments.is_empty() {
      @blocks.push(Block { follows_key: above.is_under_key() })
    }
  }

  @blocks[@blocks.size - 1].add_line(line, position)
}

pub fn Group.add_comment(edit self, take comment: Comment) {
  // The comments in a heading are no event's.
  edit block = @blocks.last() else return

  // Where there's no key, a key's name is like any unknown comment, and doesn't end the block.
  if comment.label is not :key_clip or block.is_under_key() { block.comments.push(comment) }
}

fn Block.is_under_key(self) -> Bool {
  if @pictures.is_empty() { @follows_key } else { @foreground is not none }
}

fn Block.add_line(edit self, take line: EventLine, position: Size) {
  if not line.has_picture {
    @has_sound = true
  } else if @repeated_picture(line) is some(at) {
    @pictures[at].positions.push(position)
    @repeats.push(at)
  } else {
    if line.is_foreground() { @foreground = @pictures.size }
    @pictures.push(Picture { line, positions: [position] })
  }
}

// A line may be repeated at once, and so may the two lines of a key.
fn Block.repeated_picture(self, line: EventLine) -> Size? {
  if @pictures.last() is some(last) and last.line == line { return @pictures.size - 1 }
  [first, second] = @pictures else return none
  is_key = first.line.is_foreground() != second.line.is_foreground()
  if is_key and first.line == line { 0 } else { none }
}

// Returns the comments without those that are the sound's, or that only repeat a key's.
pub fn Block.picture_comments(self) -> List<read Comment> {
  var kept = List<read Comment>()
  for comment in @comments {
    if not @is_sound_name(comment, kept) and not @is_repeated_name(comment, kept) {
      kept.push(comment)
    }
  }

  kept
}

// Where picture and sound share their comments, a second name of one kind is the sound's.
fn Block.is_sound_name(self, comment: Comment, above: [read Comment]) -> Bool {
  @has_sound and comment.label is not :scene and above.any(other => other.label == comment.label)
}

// A key that's repeated may have its background's name repeated too.
fn Block.is_repeated_name(self, comment: Comment, above: [read Comment]) -> Bool {
  is_repeated_key = @foreground is not none and not @repeats.is_empty()
  is_repeated_key and comment.label is :from_clip and above.any(other => other == comment)
}
