# Grade to Edit Matcher
Pairs a colorist's grades with the events of an edit list, when the grades' identifiers have been mangled on the way. Select a grade, type fragments of a clip or reel name, and choose from the ranked events.

    stet build
    tmp/main example/reel1.edl example/grades.ccc --out tmp/matches.csv --graded tmp/graded.edl

It reads one CMX 3600 EDL, and any number of ASC CDL files (.cdl, .ccc or .cc). In the example, press Enter, type `wide` and press Enter to pair the first grade. Then press Up, `s` and `f` to use it for all of scene 12, and `q` to quit.

| Key | What it does |
|-|-|
| Up, Down, Page Up, Page Down | Select a row |
| Tab | Switch between the grades and the events |
| Enter | Pick an event for the grade. Type to narrow the list, then Enter chooses and Esc cancels |
| `s` | Mark the grade as shared across a scene, or stop sharing it |
| `f` | Fill the scene: attach a shared grade to each of its events that has no grade |
| `t` | Add the rest of the take: attach a paired grade to each event of its takes that has no grade |
| `x` | Unpair the grade or the event |
| `d` | Remove the grade or the event |
| `n` | Go to the next unmatched row |
| `u` | Undo |
| `q` | Quit |

An event's scene comes from a `* SCENE: 12` comment in the EDL, or else from a clip name that starts with a slate, such as `12A-3`. **Other names can look like slates:** `101_12_3` gives scene 101, even if that's an episode, and `f` trusts it. A `* SCENE:` comment overrides the name. **It goes below its event.** One that's written above, like a heading, goes to the event before, or to none if it's in a list's heading.

In a dissolve, a `* SCENE:` comment between the two names is the outgoing clip's, so put the incoming clip's below `* TO CLIP NAME:`.

Sound may have its picture's number. Once the picture has a name or scene comment below it, the comments that follow only sound lines are the sound's. **Where picture and sound lines share one run of comments,** the picture takes the first name of each kind, and the scenes as if there were no sound, even if they were written for the sound. To keep them apart, put the picture's comments just below its own line.

A key is two events. `* FROM CLIP NAME:` names its background and `* KEY CLIP NAME:` its foreground. A `* SCENE:` comment between the two names is the background's, and anywhere else the foreground's.

A grade's slope, offset, power or saturation counts only directly inside its own `SOPNode`, `SatNode`, `ASC_SOP` or `ASC_SAT`, whose name may be in any letter case. The value and the node must have the same namespace prefix as the grade. **A `Slope`, `Offset`, `Power` or `Saturation` anywhere else stops the run with 1,** even in a description or another tool's notes. The program names the file and the line, and writes nothing.

## The rest of a take
Pair a grade once, select it again and press `t`. It goes on every ungraded event that has exactly the same reel and clip name as one that it's on, whatever the timecodes. `t` marks the grade as shared, as `s` would, and one `u` takes it all back. If there's nothing to add, it says why and changes nothing.

- **An event with no clip name is a take of its own,** so `t` adds nothing for it, even on the same reel.
- **`t` stays within one scene,** as any shared grade does. It leaves out the take's events that are in another scene or in none, and says how many. If the grade's own event has no scene, it does nothing. To reach them, give each the same `* SCENE:` comment.

## The results
The `--out` file is a CSV with a row for each pair, then each unmatched grade and event, and then whatever you removed. Its `status` column says which. It's saved a quarter of a second after a change, unless Ctrl-Z suspends the program first, and again on the way out. The input files are never changed.

Run the same command again to carry on. If the inputs have changed so that a saved pairing, share or removal no longer fits, the program names its line, changes nothing and exits with 1. Add `--drop-stale` to go on without those lines. They're still named.

### Editing the CSV
**Open only a copy in a spreadsheet.** Saving from one can turn 001 into 1, and the program can't tell that from a changed event.

Between runs, in a text editor, you may delete rows to forget their pairings, shares or removals, or put the rows in another order. Pair grades in the program, and set scenes in the EDL. The next run stops, and names the line and the column, for:
- a filled grade cell (`grade` to `shared_scene`) on an `unmatched event` or `removed event` line;
- a filled event cell (`event` to `scene`) on an `unmatched grade` or `removed grade` line;
- a filled `scene` that isn't the one that the EDL gives that event, even if it was the EDL that changed.

`--drop-stale` gives up only those cells, and keeps the line's pairing, share or removal if it fits. An empty `scene`, and the `grade_file` of a line's own grade, are refreshed silently. An edit to a line's own event or grade looks like a changed input, so the line is stale, or is dropped silently if it's unmatched and has no share.

## The graded edit list
With `--graded FILE`, quitting with `q` saves the CSV and then writes FILE, a copy of the edit list to conform from. Each paired event's grade follows its line and its comments:

    001  A001C003 V     C        09:12:04:10 09:12:10:10 01:00:00:00 01:00:06:00
    * FROM CLIP NAME: 12-1 Kitchen wide
    *ASC_SOP (1.06 1.00 0.93)(0.004 0.000 -0.006)(0.98 1.00 1.03)
    *ASC_SAT 0.95

Unmatched and removed events stay, with no grade. Every `ASC_SOP`, `ASC_SAT` and `ASC_CC_XML` comment that the list came with is left out, even on those. The rest is copied byte for byte. The program says how many events it graded, and how many old comments it left out.

FILE can't be an input or the CSV, and is replaced only if it's empty or a copy of this same list, with any grades or none. Otherwise the run stops with 1, even with `--drop-stale`. So after a recut, delete the old FILE or choose a new name.

- **Values aren't rounded.** They have the digits that the CSV has, which may be more than a conform system takes.
- **Ctrl-C can leave an earlier FILE out of date.** It saves the CSV, but only `q` writes FILE.
- **A list that mixes encodings may be refused.** If its names are in UTF-8 and its only Latin-1 is in old grade comments, the names would read differently in the copy, and the CSV wouldn't resume on it. `--graded` then stops with 1 before the screen opens. Delete those comments from the list before you start pairing.
- **Check keys and dissolves after the conform.** Each side of a key has its own grade, and a dissolve's is below its incoming line. Not every system may take a grade for each line.

## What's proved
**The proofs start from what was read, and reading the files is only tested.** That includes whose name or scene a comment is, and which numbers are a grade's own. A "scene" or a "take" below is the one that the program found, and it can be wrong. A line that isn't recognized as an event is skipped without a word, unless it starts with a digit. The questions in REVIEWS.md have known cases of both.

**Pairing.** These hold for the pairings in memory, whatever is pressed and whatever a resumed file says:
- A grade is attached to at most one event unless it's shared, and a shared grade only to events in its scene.
- An event has at most one grade.
- A removed grade or event leaves no pairing behind.
- Pairing attaches the chosen grade to the chosen event, and is refused only outside a shared grade's scene. It ends only that event's earlier pairing and, if the grade isn't shared, the grade's.
- Unpairing and removing end only the pairings of their own grade or event. Sharing changes no pairing, and filling a scene grades exactly its ungraded events.
- Filling a take grades exactly the ungraded events that have both the take and the scene of an event that the grade was on. No event loses its grade. The grade ends up shared, and no other mark changes. It's refused only if there's no such event, and then nothing changes.
- Choosing an event in the picker doesn't by itself take it from another grade.

Which of these changes a key makes, and to which row, is only tested. So are its questions and messages, and what undo goes back to.

**Nothing that was read goes missing.**
- Of the shots found in the EDL, only black, those with no length and repeats are left out. A repeat has the same number, names and four timecodes.
- An event keeps a scene that was found for it or for one of its repeats.
- The pairing starts with every grade and event that it's given, in order, and with nothing paired, shared or removed. No change alters their names or values, and each one that's removed is recorded.
- The three lists that the CSV is written from hold exactly the pairs, the grades with no event and the events with no grade, each once.

Handing everything on from one of these steps to the next is only tested. So are recognizing black and sound, skipping a file that's named twice or a line or key that's repeated at once, and writing the lists as CSV.

**The picker.** With nothing typed, the ranking has every event that the grade may go on, and otherwise every one of those that matches. Each is there once. A higher score comes first, and in a tie an event with no grade does. Which names match, their scores, the order of any other tie, the highlights and the screen are only tested.

**Saving and resuming.**
- Resuming puts each saved pairing, share and removal back, or reports that it no longer fits. It makes no pairing up.
- Resuming also reports each filled `scene` that isn't its event's, if that event is still in the EDL, and each cell that was found filled where its line should have none.
- Without `--drop-stale`, anything that's reported stops the run.
- A save asks to replace the file only if it's missing, is empty, or still holds what this run read or wrote. Nothing else in the program writes a file, apart from the graded list.
- A run that ends without an error has saved once more after its screen closed.

These would also hold if every line or save were refused, so it's only tested that good ones go through. Also only tested:
- reading the CSV, finding its filled cells and printing what's reported;
- that no share or removal is made up, that a removed grade keeps its share, and which of several identical grades counts as having left;
- when the program autosaves, and that each save is given the latest work.

Comparing and replacing the file is left to Stet's library, which can miss another program's write at that same instant.

**The graded list.** Where each grade belongs is proved, but writing it there, with the right numbers and the rest of the list unchanged, is only tested.
- Each line that was found to be a paired event's is given a grade that's paired with that event. It belongs after the last comment or `M2` line above the next event line or `TITLE:`, or else just after its own line. No other grade is placed, and no event line gets two.
- Splitting the list into lines loses no byte, and with no grade to place, the copy is just the lines that aren't old grades.
- The graded list is written only after `q`, once the CSV has been saved. If it then isn't written, the run ends with an error.
- The program asks to replace FILE only after a fresh check has found that it's none of the run's other files, and is missing, empty or a copy of the list.

Telling which event is on a line, and which lines are events, titles, comments and old grades, is only tested. So are recognizing a copy or another name for a file, the check before the screen opens, the counts, that the graded list has the same pairings as the CSV, and that the CSV resumes on it.

## What's checked as it runs
The program can write only the `--out` and `--graded` files, by the limits in package.stet. With `--graded`, it doesn't start unless the list has the same events without its old grades. Pairing, sharing and removing check that their grade or event is still there. If a bug breaks that, the key is undone and an error is shown.

## The tests
They compare pairing and undo with a plain model, and try generated cuts, grade files, reports, typed cells, graded lists and key presses. They also include failing disks, power cuts, two runs on one file and a cut of 20,000 events. All of their inputs were written for them, and none is a real tool's export. No graded list has been tried in a conform system.
