# Grade to Edit Matcher
Pairs a colorist's grades with the events of an edit list, when the grades' identifiers have been mangled on the way. Select a grade, type fragments of a clip or reel name, and choose from the ranked events.

    stet build
    tmp/main example/reel1.edl example/grades.ccc --out tmp/matches.csv

It reads one CMX 3600 EDL, and any number of ASC CDL files (.cdl, .ccc or .cc). In the example, press Enter, type `wide` and press Enter to pair the first grade. Then press Up, `s` and `f` to use it for all of scene 12, and `q` to quit.

| Key | What it does |
|-|-|
| Up, Down, Page Up, Page Down | Select a row |
| Tab | Switch between the grades and the events |
| Enter | Pick an event for the grade. Type to narrow the list, then Enter chooses and Esc cancels |
| `s` | Mark the grade as shared across a scene, or stop sharing it |
| `f` | Fill the scene: attach a shared grade to each of its events that has no grade |
| `x` | Unpair the grade or the event |
| `d` | Remove the grade or the event |
| `n` | Go to the next unmatched row |
| `u` | Undo |
| `q` | Quit |

An event's scene comes from a `* SCENE: 12` comment in the EDL, or else from a clip name that starts with a slate, such as `12A-3`.

## The results
The `--out` file is a CSV with a row for each pair, then each unmatched grade and event, and then whatever you removed. Its `status` column says which. It's saved a quarter of a second after a change, and again on the way out. The input files are never changed.

Run the same command again to carry on. If the inputs have changed so that a saved pairing no longer fits, the program names its line and stops. Add `--drop-stale` to go on without those lines.

## What's proved
These hold for the pairings in memory, whatever is pressed and whatever a resumed file says:
- A grade is attached to at most one event unless it's shared, and a shared grade only to events in its scene.
- An event has at most one grade.
- A removed grade or event leaves no pairing behind.
- Pairing attaches the chosen grade to the chosen event, and is refused only outside a shared grade's scene. It ends only that event's earlier pairing and, if the grade isn't shared, the grade's.
- Unpairing and removing end only the pairings of their own grade or event. Sharing changes no pairing, and filling a scene grades exactly its ungraded events.
- The three lists that the CSV is written from hold exactly the pairs, the grades with no event and the events with no grade.

The rest is only tested: reading the EDL and CDL files, finding scenes, the order of the ranking and its highlights, the screen and its keys, undo, and writing, saving and resuming the CSV. The tests include failing disks, two runs on one file and a cut of 20,000 events.
