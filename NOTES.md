# Notes

## Open questions
None.

## Rules that must always hold
1. A grade is attached to at most one event, unless I marked it as shared, with `s` or `t`. Then it's attached only to events in the scene that I marked.
2. Every event has at most one grade.
3. A grade or an event that I removed leaves no pairing behind.
4. Working on one grade or event never disturbs the other pairings.
5. `t` grades only ungraded events of a take that the grade was already on, and never unpairs anything.
6. Every grade and event that I kept is written out, either as paired or as unmatched, and never as both.
7. The work that I saved is never overwritten or dropped without my say. A run drops a pairing, a share, a removal or a typed cell only if I give `--drop-stale`, and even then it names each such line. A typed cell is one of the three kinds in README.md's "Editing the CSV".
8. A CSV that the program wrote opens without complaint on the same inputs, and on their graded list.
9. The graded list is the same cut, and only its grade comments differ. Each paired event has just the grade that the CSV gives it, and nothing else has a grade.
10. Writing the graded list never changes an input, the CSV or any unrelated file.
11. A picture never takes a name or a scene that the rules of reading give to sound, to another clip or to no event.
12. A grade's numbers come only from its own nodes.

## Other rules
Reading an edit list
- Sound-only events, black and lines with no length aren't listed, written to the CSV or graded.
- An event that's listed twice, with the same number, names and timecodes, counts once, with the first scene that's given for it. So does a line or a key that's repeated at once, unless it has a clip name of its own. Identical lines take different names in order, and the first name has any extra lines. If they share their comments with sound, it has them all.
- In a clip name, 12A is in scene 12, since the letter is a setup. A comment is taken as it's written, so there 12A and 12 differ. A name that starts with a date with a whole year, such as `07.01.2027` or `2027-01-07`, gives no scene.
- Sound shares a picture's comments if it has the same number and no name or scene comment comes between their lines, whichever is first. An empty name or scene comment counts for that, and an empty name counts as the first of its kind.
- In a dissolve or a wipe, the outgoing clip has the first scene between the two names, and no later one replaces it. If that clip is black or has no line, the scene goes to no event. Anywhere else a scene is the incoming clip's, or in a fade to black with none between its names, the picture's.
- A key's foreground is the latest `K`, `K O` or `KO` picture line above the comments, in their event, whether it's above its background or below. With no such line, `* KEY CLIP NAME:` is ignored. A foreground that's black and has no name leaves its scene to the background.
- If each line has its own comments just below it, a scene below a key's line is that line's, and one below a dissolve's incoming line isn't between the names.
- If a number is used again below a name or scene comment, the later comments don't reach the lines above, except for a dissolve's outgoing line or a key's background. A line that already has another name isn't the outgoing clip's.
- A `TITLE:` line, in any case, ends the event above it. Comments between it and the next event line belong to no event.
- Byte-order marks and Ctrl-Z bytes at the start of a line are passed over, in either encoding, so a Ctrl-Z doesn't end the list.
- A line that starts with a digit and isn't an event stops the program.

Reading grade files
- A grade file that's damaged or has no grade stops the program. A grade with two different slopes, offsets, powers or saturations is damaged. So is one whose SOPNode or SatNode has numbers under another name, such as `<slope>`, unless they're a description.
- A grade file that's named twice is read once, however its folder is spelled. Files with one name in different folders are all read.
- A grade goes by its `id`, or else by its MediaRef's file name, or else by its own file's name. An `id` or a `ref` with a prefix, such as `cdl:id`, counts only if there's no plain one. A MediaRef is read only beside its grade, and if several share a parent, the last counts. A ColorCorrectionRef isn't a grade of its own.
- A missing slope, offset, power or saturation is neutral. The others keep the digits that they came with.
- Grades with the same identifier are separate grades. If their values are the same too, the `occurrence` column numbers them.

Pairing
- Typed fragments match in any order, and case, accents and `_-./\:~` are ignored. But a name that has a fragment as whole words ranks first, and then one where it starts a word, so `12-3` finds 12_3, then 12-31, then 123-1. For that, any punctuation or symbol ends a word, as in `12-3*` or `(Tom)`. The last tie goes to the earlier event.
- With nothing typed, the events that match the grade's identifier lead. Nothing is ever paired automatically.
- Pairing an unshared grade again moves it. Replacing another grade, and removing anything, ask first.
- A paired grade is shared across its event's scene. For an unpaired one, the editor picks an event to name the scene.
- A grade that's on several events can't stop being shared. A shared grade with no event counts as unmatched.
- Reels and clip names that differ only in case or accents are different takes.
- The line of keys shows `t add` only for a paired grade, and all of its keys fit on 80 columns.
- Undo goes back to the start of the run. Undoing `t` leaves a mark that was there before, and a `t` that adds nothing leaves nothing to undo.

Saving and resuming
- A saved event is recognized by its number, reel, clip and timecodes, and a saved grade by its identifier, values and occurrence.
- Once its grade or event has left the inputs, an unmatched row with no share is dropped silently, along with its `scene`. Any other row is then stale. `--drop-stale` keeps a grade's share even if it drops all of its pairings.
- If some of several identical grades leave the inputs, the removed ones count as the first to go, and their lines are stale. The rest are numbered anew, so a pairing of theirs may be stale.
- A cell that holds only a space counts as filled. If rows of an edited CSV conflict, the later one counts as stale. A file with other columns is refused, even with `--drop-stale`.
- If something else writes the CSV during a run, saving stops until that file is moved away. Results that still can't be saved at the end are printed.
- A name that a spreadsheet could run as a formula is written with a ' before it.
- The exit code is 0 after `q`, even with ungraded events, 130 after Ctrl-C, 2 for a wrong command line and 1 for any other failure.

The graded list
- An event's grade is written for each of its listings and repeated lines. It stays above the next event line of any number or track.
- An old grade comment begins `ASC_SOP`, `ASC_SAT` or `ASC_CC_XML`, in any case and with any spaces or byte-order marks around its `*`. A byte-order mark that starts the file stays, even if its line goes. Any other mark or Ctrl-Z stays or goes with its line.
- The list is copied as it was when the run began. New lines end as its first line does, or with LF if that has no ending. A last line with no ending is given one only if a grade follows it.
- No spelling or link lets FILE be an input or the CSV, even a link to a CSV that isn't there yet. Nor can it be a folder, a pipe or a device.
- A copy of the same list may differ only in its grade comments, and in whether its last line has an ending. So one with other line endings, or in another encoding, isn't replaced.
- FILE is checked before the screen opens, and again before it's written. That its folder is missing or can't be written is only found at the end. The run then exits with 1, with the CSV saved.
- The count of graded events leaves out those that were removed, and the count of old grade comments is printed only if there were any.
