# Grade to Edit Matcher
This program helps an online editor to pair a colorist's grades with the events of an edit list, when the grades' identifiers have been mangled on the way. You select a grade, type fragments of a clip or reel name, and choose from the ranked events. The program saves the pairs in a CSV, and can write a copy of the edit list with each grade below its event, ready to conform from.

## Pairing grades
The program runs in a terminal. It reads one CMX 3600 edit list (EDL) and any number of ASC CDL grade files (.cdl, .ccc or .cc), and never changes them. To build it and open the example, run these commands in this folder:

    stet build
    tmp/main example/reel1.edl example/grades.ccc --out tmp/matches.csv --graded tmp/graded.edl

1. Press Enter to open the picker for the first grade, `a001c0`.
2. Type `wide` and press Enter. That pairs the grade with event 001, and selects the next grade.
3. Press Up to go back, `s` to share the grade across scene 12, and `f` to put it on the rest of that scene.
4. Press `q` to quit. The program says `4 of 8 events graded`. The pairs are in tmp/matches.csv, and the graded list is tmp/graded.edl.

| Key | What it does |
|-|-|
| Up, Down, Page Up, Page Down | Select a row |
| Tab, Left, Right | Switch between the grades and the events. In the picker, Left and Right move through the typed text |
| Enter | Pick an event for the grade. Type to narrow the list, then Enter chooses and Esc cancels |
| `s` | Mark the grade as shared across a scene, or stop sharing it |
| `f` | Fill the scene: attach a shared grade to each of its events that has no grade |
| `t` | Add the rest of the take: attach a paired grade to each event of its takes that has no grade |
| `x` | Unpair the grade or the event |
| `d` | Remove the grade or the event |
| `n` | Go to the next unmatched row |
| `u` | Undo |
| `q` | Quit |

Before you rely on it for a real job, read the [limits](#limits).

## Saving and carrying on
The `--out` file is a CSV with a row for each pair, then each unmatched grade and event, and then whatever you removed. Its `status` column says which. It's saved a quarter of a second after a change, unless Ctrl-Z suspends the program first, and again on the way out.

Run the same command again to carry on. If the inputs have changed so that a saved pairing, share or removal no longer fits, the program names its line, changes nothing and exits with 1. Add `--drop-stale` to go on without those lines. They're still named.

## The graded edit list
With `--graded FILE`, quitting with `q` saves the CSV and then writes FILE, a copy of the edit list. Each paired event's grade follows its line and its comments:

    001  A001C003 V     C        09:12:04:10 09:12:10:10 01:00:00:00 01:00:06:00
    * FROM CLIP NAME: 12-1 Kitchen wide
    *ASC_SOP (1.06 1.00 0.93)(0.004 0.000 -0.006)(0.98 1.00 1.03)
    *ASC_SAT 0.95

Unmatched and removed events stay, with no grade. Every `ASC_SOP`, `ASC_SAT` and `ASC_CC_XML` comment that the list came with is left out, even on those. The rest is copied byte for byte. The program says how many events it graded, and how many old comments it left out.

FILE can't be an input or the CSV, and is replaced only if it's empty or a copy of this same list, with any grades or none. Otherwise the run stops with 1, even with `--drop-stale`. So after a recut, delete the old FILE or choose a new name.

## Scenes and takes
A grade goes on one event, unless you share it across a scene. An event's scene comes from a `* SCENE: 12` comment below it in the EDL, or else from a clip name that starts with a slate, such as `12A-3`. An event with neither can't have a shared grade.

To grade the rest of a take, pair a grade once, select it again and press `t`. It goes on every ungraded event that has exactly the same reel and clip name as one that it's on, whatever the timecodes. An event with no clip name is a take of its own. `t` marks the grade as shared, as `s` would, and one `u` takes it all back. If there's nothing to add, it says why and changes nothing.

Like any shared grade, it stays within one scene. So `t` leaves out the take's events that are in another scene or in none, and says how many. If the grade's own event has no scene, it does nothing. To reach those events, give each the same `* SCENE:` comment.

## Editing the CSV
Between runs, in a text editor, you may delete rows to forget their pairings, shares or removals, or put the rows in another order. Pair grades in the program, and set scenes in the EDL. The next run stops, and names the line and the column, for:
- a filled grade cell (`grade` to `shared_scene`) on an `unmatched event` or `removed event` line;
- a filled event cell (`event` to `scene`) on an `unmatched grade` or `removed grade` line;
- a filled `scene` that isn't the one that the EDL gives that event, even if it was the EDL that changed.

`--drop-stale` gives up only those cells, and keeps the line's pairing, share or removal if it fits. An empty `scene`, and the `grade_file` of a line's own grade, are refreshed silently. An edit to a line's own event or grade looks like a changed input, so the line is stale, or is dropped silently if it's unmatched and has no share.

## Dissolves, keys, sound and grade files
In a dissolve, a `* SCENE:` comment between the two names is the outgoing clip's, so put the incoming clip's below `* TO CLIP NAME:`.

A key is two events. `* FROM CLIP NAME:` names its background and `* KEY CLIP NAME:` its foreground. A `* SCENE:` comment between the two names is the background's, and anywhere else the foreground's.

Sound may have its picture's number. Once the picture has a name or scene comment below it, the comments that follow only sound lines are the sound's. Where picture and sound lines share their comments, the picture takes the first name of each kind, and the scenes as if there were no sound.

A grade's slope, offset, power or saturation counts only directly inside its own `SOPNode`, `SatNode`, `ASC_SOP` or `ASC_SAT`, whose name may be in any letter case. The value and the node must have the same namespace prefix as the grade. A `Slope`, `Offset`, `Power` or `Saturation` anywhere else stops the run with 1, even in a description or another tool's notes. The program names the file and the line, and writes nothing.

## Limits
Each of these could cost you a grade or some work.

- **Some numbers in a grade file give a neutral value, with no warning.** That happens if they're in an attribute, or are written straight into a node, as in `<ASC_SAT>0.5</ASC_SAT>` or `<ASC_SOP>(2 1 1)(0 0 0)(1 1 1)</ASC_SOP>`. It also happens under another name, such as `<slope>`, if that's in `ASC_SOP` or `ASC_SAT` or has commas between its numbers.
- **A link to a grade file counts as a second copy** if it has a name of its own. Each grade is then listed twice, and each copy can go on an event.
- **A dissolve's outgoing line gets no grade if it has no length,** even in a fade to black. A clip that's seen only there isn't listed or counted.
- **An event line that doesn't start with a digit is skipped,** with no warning. That may be `O02` for `002`, or a line that's commented out with `*`. Its scene goes to the event above, and so may its name.
- **A scene comment can reach the wrong event, and `f` and `t` trust it.** One that's written above its event, like a heading, goes to the event before, or to none if it's in a list's heading. In a dissolve with only one name, it goes to the incoming clip.
- **A picture can take a name or a scene that was written for its sound,** if the two share their comments. To keep them apart, put the picture's comments just below its own line.
- **A scene that's guessed from a name can be wrong.** `101_12_3` gives scene 101, even if that's an episode. `27-01-07`, `5D_01` and `2.39 matte` are taken for slates too, in scenes 27, 5 and 2. `12-3B` and `12-3*` give no scene, so `f` passes over them in silence. A `* SCENE:` comment overrides the name.
- **Comments with no `*` aren't understood, and nor are wrapped comments.** A name with no `*` is ignored, and a wrapped one loses its end. An old grade with no `*` stays in the graded list, and so does the second line of a wrapped one.
- **Only UTF-8 and Latin-1 are understood.** The curly quotes and dashes of Windows-1252 become control characters, and UTF-16 isn't read. One Latin-1 byte makes a whole file Latin-1, so a UTF-8 `Café` in it becomes `CafÃ©`.
- **`--graded` refuses some lists that mix encodings,** before the screen opens. If the names are in UTF-8 and the only Latin-1 is in old grade comments, the names would read differently in the copy, and the CSV wouldn't resume on it. Delete those comments from the list before you start pairing.
- **The picker's first event may not match at all,** while nothing is typed. An identifier that's longer than its reel's name, such as `A001C007_270105_R1AB`, finds nothing, and the picker doesn't say so. If a grade has an id, its `MediaRef` is neither shown nor searched for.
- **A long identifier cuts the end off `t`'s message,** which is where it says how many events it left out.
- **A recut or a revised grade loses its pairings,** even if a cut moved by one frame. `--drop-stale` names them only by line, in a CSV that it then replaces, so copy the CSV first.
- **`--drop-stale` keeps a share on its old scene number.** If the scenes were renumbered, `f` then fills a different scene.
- **A spreadsheet can damage the CSV.** Saving from one can turn 001 into 1, and the program can't tell that from a changed event. Open only a copy there.
- **A pipe or a terminal as `--out` hangs the program,** with no message.
- **`--graded` replaces anyone's graded copy of the same cut,** without asking. That may be the colorist's own, or yours after a slip in the name of `--out`.
- **Ctrl-C can leave an earlier graded list out of date,** with no warning. It saves the CSV, but only `q` writes the graded list.
- **New files can be read only by their owner,** so change their mode if another account has to conform from them. A file that's already there keeps its mode.
- **No graded list has been tried in a conform system.** Values aren't rounded, and may have more digits than yours takes. Each side of a key has its own grade, and a dissolve's is below its incoming line, so check those after the conform.

## What's proved
These hold for every input. The proofs start from what was read, so a "scene" or a "take" here is the one that the program found, and it can be wrong.

**Pairing.** These hold for the pairings in memory, whatever is pressed and whatever a resumed file says.
- A grade is attached to at most one event unless it's shared, and a shared grade only to events in its scene.
- An event has at most one grade.
- A removed grade or event leaves no pairing behind.
- Pairing attaches the chosen grade to the chosen event, and is refused only outside a shared grade's scene. It ends only that event's earlier pairing and, if the grade isn't shared, the grade's.
- Unpairing and removing end only the pairings of their own grade or event. Sharing changes no pairing, and filling a scene grades exactly its ungraded events.
- Filling a take grades exactly the ungraded events that have both the take and the scene of an event that the grade was on. No event loses its grade. The grade ends up shared, and no other mark changes. It's refused only if there's no such event, and then nothing changes.
- Choosing an event in the picker doesn't by itself take it from another grade.

**Nothing that was read goes missing.**
- Of the shots found in the EDL, only black, those with no length and repeats are left out. A repeat has the same number, names and four timecodes.
- An event keeps a scene that was found for it or for one of its repeats.
- The pairing starts with every grade and event that it's given, in order, and with nothing paired, shared or removed. No change alters their names or values, and each one that's removed is recorded.
- The three lists that the CSV is written from hold exactly the pairs, the grades with no event and the events with no grade, each once.

**The picker.** With nothing typed, the ranking has every event that the grade may go on, and otherwise every one of those that matches. Each is there once. A higher score comes first, and in a tie an event with no grade does.

**Saving and resuming.**
- Resuming puts each saved pairing, share and removal back, or reports that it no longer fits. It makes no pairing up.
- Resuming also reports each filled `scene` that isn't its event's, if that event is still in the EDL, and each cell that was found filled where its line should have none.
- Without `--drop-stale`, anything that's reported stops the run.
- A save asks to replace the file only if it's missing, is empty, or still holds what this run read or wrote. Nothing else in the program writes a file, apart from the graded list.
- A run that ends without an error has saved once more after its screen closed.

**The graded list.**
- Each line that was found to be a paired event's is given a grade that's paired with that event. It belongs after the last comment or `M2` line above the next event line or `TITLE:`, or else just after its own line. No other grade is placed, and no event line gets two.
- Splitting the list into lines loses no byte, and gives as many lines for the copy as for reading the events. With no grade to place, the copy is just the lines that aren't old grades.
- The graded list is written only after `q`, once the CSV has been saved. If it then isn't written, the run ends with an error.
- The program asks to replace FILE only after a fresh check has found that it's none of the run's other files, and is missing, empty or a copy of the list.

Comparing and replacing a file is left to Stet's library, which can miss another program's write at that same instant.

## What's checked as it runs
The program can write only the `--out` and `--graded` files, by the limits in package.stet. With `--graded`, it doesn't start unless the list has the same events without its old grades. Pairing, sharing and removing check that their grade or event is still there. If a bug breaks that, the key is undone and an error is shown.

## What's only tested
Everything else rests on tests, including the handing on of results from one proved step to the next.
- **Reading the inputs** is tested. That covers which lines are events, titles, comments and old grades, which event is on a line, whose name or scene a comment is, and which numbers are a grade's own. It also covers recognizing black and sound, and skipping a file that's named twice or a line or key that's repeated at once.
- **The screen** is tested. That covers which change a key makes and to which row, the questions and messages, and what undo goes back to.
- **The picker's matching** is tested. That covers which names match, their scores, the order of any other tie and the highlights.
- **The CSV** is tested. That covers writing it, reading it, finding its filled cells and printing what's reported, and also when the program autosaves and that each save is given the latest work.
- **Resuming and saving good work** is tested, since their proofs would also hold if every line or save were refused. The tests also check that no share or removal is made up, that a removed grade keeps its share, and which of several identical grades counts as having left.
- **Writing the graded list** is tested. That covers its numbers, that the rest of the list is unchanged, that it has the same pairings as the CSV, and that the CSV resumes on it. It also covers recognizing a copy or another name for a file, the check before the screen opens, and the counts.

The tests compare pairing and undo with a plain model, and try generated cuts, grade files, reports, typed cells, graded lists and key presses. They also include failing disks, power cuts, two runs on one file and a cut of 20,000 events. All of their inputs were written for them, and none is a real tool's export. Run `stet prove` to check the proofs, and `stet test --scripts` to run the tests.
