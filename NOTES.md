# Notes

## Open questions
None.

## Rules that must always hold
1. A grade is attached to at most one event, unless I marked it as shared, with `s` or `t`.
2. A shared grade is attached only to events in the scene that I marked.
3. Every event has at most one grade.
4. A grade or an event that I removed leaves no pairing behind.
5. Working on one grade or event never disturbs the other pairings.
6. Every grade and event that I kept is written out, either as paired or as unmatched, and never as both.
7. The work that I saved is never overwritten or dropped without my say. A run drops a pairing, a share, a removal or a typed cell only if I give `--drop-stale`, and even then it names each such line. A typed cell is a grade cell on an event's line, an event cell on a grade's line, or a `scene` that isn't the one that the EDL gives that event.
8. A CSV that the program wrote opens without complaint on the same inputs.
9. In the graded list, each paired event has just the grade that the CSV gives it, and nothing else has a grade.
10. The graded list is the same cut. Only grade comments differ, and the same CSV resumes on it without complaint.
11. Writing the graded list never changes an input, the CSV or any unrelated file.
12. `t` never takes an event from another grade, and never unpairs anything.
13. `t` grades only events of a take that the grade was already on.
14. A picture never takes a name or a scene that the rules of reading give to sound, to another clip or to no event.
15. A grade's numbers come only from its own nodes.

## Other rules
Reading
- Sound-only events, black, and lines with no length (the outgoing side of a dissolve) aren't listed or written to the CSV. An event that's listed twice, with the same number, names and timecodes, counts once, with the first scene that's given for it. So does a line or a key that's repeated at once, unless it has a clip name of its own.
- An event's scene is its `* SCENE:` comment, or else the number of a slate-style clip name. No grade can be shared across an event that has neither.
- In a clip name, 12A is in scene 12, since the letter is a setup. A comment is taken as it's written, so there 12A and 12 differ.
- `27-01-07`, `5D_01` and `101_12_3` count as slates, and give scenes 27, 5 and 101.
- Sound shares a picture's comments if it has the same number and no name or scene comment comes between their lines, whichever is first. An empty name or scene comment counts for that, and an empty name counts as the first of its kind.
- In a dissolve or a wipe, the first `* SCENE:` comment below `FROM CLIP NAME` and above `TO CLIP NAME` is the outgoing clip's, and no later one replaces it. If that clip is black or has no line, it goes to no event. A line above that already has another name isn't that clip's. Anywhere else a scene is the incoming clip's, or in a fade to black with none between its names, the picture's. If each line has its own comments just below it, a scene below the incoming line isn't between the names.
- `* KEY CLIP NAME:` names a key's foreground, which is the latest `K`, `K O` or `KO` picture line above it in its event. With no such line it's ignored. `* FROM CLIP NAME:` names the background, whichever line comes first.
- In a key, a `* SCENE:` comment between the two names is the background's. Anywhere else it's the foreground's, unless that's black and has no name. If each line has its own comments just below it, a scene is that line's.
- If a number is used again below a name or scene comment, the later comments don't reach the lines above, except for a dissolve's outgoing line or a key's background.
- A `TITLE:` line, in any case, ends the event above it. Comments between it and the next event line belong to no event.
- A clip name that starts with a date, such as `07.01.2027` or `2027-01-07`, gives no scene.
- A line that starts with a digit and isn't an event stops the program, as does a grade file that's damaged or has no grade. A grade with two different slopes, offsets, powers or saturations is damaged. So is one whose SOPNode or SatNode has numbers under another name, such as `<slope>`, unless they're a description. In `ASC_SOP` or `ASC_SAT`, numbers under another name are passed over.
- A grade file that's named twice is read once, however its folder is spelled. Files with one name in different folders are all read, and so is a link with a name of its own. That's a second copy of its grades, and each copy can go on an event.
- A file is read as UTF-8, or else as Latin-1. In either, byte-order marks and Ctrl-Z bytes at the start of an EDL's line are passed over, so a Ctrl-Z doesn't end the list. UTF-16 isn't supported.
- A plain `id` is a grade's identifier, whatever other attributes it has. One with a prefix, such as `cdl:id`, counts only if there's no plain one. The same goes for a MediaRef's `ref`.
- A grade with no id goes by its MediaRef's file name, or else by its own file's name. A MediaRef is read only beside its grade, and if several share a parent, the last names all of its grades that have no id. A ColorCorrectionRef isn't a grade of its own.
- A missing slope, offset, power or saturation is neutral. The others are written out with the digits that they came with.
- Grades with the same identifier are separate grades. If their values are the same too, the `occurrence` column numbers them.

Pairing
- Typed fragments match in any order, and case, accents and `_-./\:~` are ignored. But a name that has a fragment as whole words ranks first, and then one where it starts a word, so `12-3` finds 12_3, then 12-31, then 123-1. For that, any punctuation or symbol ends a word, as in `12-3*` or `(Tom)`. In a tie, an event with no grade comes first, and then the earlier one.
- With nothing typed, the picker lists every event that the grade may go on, led by those that match its identifier. Nothing is ever paired automatically.
- Pairing an unshared grade again moves it. Replacing another grade, and removing anything, ask first.
- A paired grade is shared across its event's scene. For an unpaired one, the editor picks an event to name the scene.
- Sharing a grade attaches it to nothing by itself. `f` and `t` do that.
- Reels and clip names that differ only in case or accents are different takes.
- `t` looks at every take that the grade is on. Undoing it leaves a mark that was there before, and a `t` that adds nothing leaves nothing to undo.
- The line of keys shows `t add` only for a paired grade, and all of its keys fit on 80 columns.
- A grade that's on several events can't stop being shared. A shared grade with no event counts as unmatched.
- Undo goes back to the start of the run. To bring back something that an earlier run removed, delete its row from the CSV in a text editor.

Saving and resuming
- The results are one CSV file, with the unmatched grades and events below the pairs.
- A saved event is recognized by its number, reel, clip and timecodes, and a saved grade by its identifier, values and occurrence. So a recut event or a revised grade has to be paired again.
- An unmatched row with no share is dropped silently once its grade or event has left the inputs. Any other row is then stale.
- `--drop-stale` keeps a grade's share even if it drops all of its pairings, and even if the scenes were renumbered.
- If some of several identical grades leave the inputs, the removed ones count as the first to go, and their lines are stale. The rest are numbered anew, so a pairing of theirs may be stale.
- A cell that holds only a space counts as filled. A `scene` isn't checked if its event has left the inputs, so on an unmatched row it's dropped with the row.
- If rows of an edited CSV conflict, the later one counts as stale. A file with other columns is refused, even with `--drop-stale`.
- If something else writes the CSV during a run, saving stops until that file is moved away. Results that still can't be saved at the end are printed.
- A name that a spreadsheet could run as a formula is written with a ' before it.
- The exit code is 0 after `q`, 130 after Ctrl-C, 2 for a wrong command line and 1 for any other failure.

The graded list
- A grade is an `*ASC_SOP` and an `*ASC_SAT` line, below its event's line and above the next `TITLE:` line or event line of any number or track. It follows the last comment or `M2` line that's kept there, or else the event's line.
- A shared grade is written for each of its events, and an event that's listed twice or a line that's repeated gets its grade each time. Sound, black and lines with no length get none.
- Identical lines that have different clip names take those names in order. If there are more lines than names, the first name has the extra lines. If they share their comments with sound, it has them all.
- An old grade comment begins `ASC_SOP`, `ASC_SAT` or `ASC_CC_XML`, in any case and with any spaces around its `*`. A byte-order mark that starts the file stays, even if its line goes. Any other mark or Ctrl-Z stays or goes with its line.
- The rest is copied byte for byte, from the list as it was when the run began. New lines end as its first line does, or with LF if that has no ending. A last line with no ending is given one only if a grade follows it.
- FILE is never the edit list, a grade file or the CSV, by any spelling or link, even a link to a CSV that isn't there yet. Nor is it a folder, a pipe or a device. `--drop-stale` doesn't lift any check on FILE.
- A copy of the same list may differ only in its grade comments, and in whether its last line has an ending. So one with other line endings, or in another encoding, isn't replaced.
- FILE is checked before the screen opens, and again before it's written. That its folder is missing or can't be written is only found at the end. The run then exits with 1, with the CSV saved.
- After writing, the run prints how many of the kept events are graded, and then how many old grade comments were left out, if any were. Ungraded events don't change the exit code.
