# Reviews

## 2027-01-07, of db13396
I ran the built program on a terminal, with:
- edit lists that have dissolves, fades, keys, sound, repeated numbers and mixed encodings, or were joined or cut short, and odd grade files;
- 900 runs of random pairing, `t`, `x` and `u`, resumed and compared with a model in both the CSV and the graded list;
- names with quotes, formulas, control characters and accents, in the picker and through a resume;
- signals, a closed terminal, two runs on one CSV, links, a CSV cut short, a list replaced during a run, and tiny screens;
- 20,000 events and 4,000 grades, with 300 rounds of pairing and `t` and then 20 undos, which took 16 s in all.

I found no fault in pairing, undo, saving or resuming. Three of the four bugs are in reading the list, on inputs that I wrote by hand. The grades below are example/grades.ccc.

### Bugs
**1. A sound line's comments go to the picture that has its number, so `f` and `t` grade other footage.**

    001  A001 V C 09:00:00:00 09:00:02:00 01:00:00:00 01:00:02:00
    * FROM CLIP NAME: 12-1 Kitchen
    002  A002 V C 21:00:00:00 21:00:02:00 01:00:02:00 01:00:04:00
    * FROM CLIP NAME: 14-1 Street
    002  S001 A C 09:00:02:00 09:00:04:00 01:00:02:00 01:00:04:00
    * FROM CLIP NAME: 12-1.wav
    * SCENE: 12

Pair `a001c0` with 001, and press Up, `s` and `f`. The street is in scene 14, and only the sound under it is from 12, so 002 should stay unmatched (rule 2). The program gives 002 scene 12, and writes the kitchen's grade on it, with no warning.

Names cross over too:

    001  A001 V C 09:00:00:00 09:00:02:00 01:00:00:00 01:00:02:00
    * SCENE: 12
    001  MUS  A C 00:00:00:00 00:00:02:00 01:00:00:00 01:00:02:00
    * FROM CLIP NAME: Theme.wav
    002  A001 V C 11:00:00:00 11:00:02:00 01:00:02:00 01:00:04:00
    * SCENE: 12
    002  MUS  A C 00:00:02:00 00:00:04:00 01:00:02:00 01:00:04:00
    * FROM CLIP NAME: Theme.wav

Pair `a001c0` with 001, and press Up and `t`. Neither picture has a clip name, so each is a take of its own, and `t` should add nothing (rule 13). The program names both `Theme.wav`, and grades 002. Likewise, if one number has a picture dissolve and then a sound dissolve, with the picture's two names and then the sound's two below all four lines, the picture gets the incoming sound's name and loses its scene.

**2. An event vanishes without a word where two lists were joined.** Here `\xe9` is one Latin-1 byte, and `\xef\xbb\xbf` is the second list's byte-order mark:

    001  A001 V C 00:00:01:00 00:00:02:00 01:00:01:00 01:00:02:00
    * FROM CLIP NAME: 12-1 Caf\xe9
    \xef\xbb\xbf002  A002 V C 00:00:02:00 00:00:03:00 01:00:02:00 01:00:03:00
    * FROM CLIP NAME: 14-1 Street

Pair a grade with 001, and quit with `--graded`. Both events should be listed (rule 6), as they are when it's all UTF-8, or the list should be refused. The program leaves 002 out, says `1 of 1 events graded` and exits with 0. If 002 has `* SCENE: 14`, then 001 moves to scene 14.

An event is lost in the same way if its line starts with the Ctrl-Z byte that ended a DOS list, or if a marked first line is an event and there's Latin-1 further down. Each needs an event just after the mark or byte, with no `TITLE:` line between.

**3. With a long identifier, `t` doesn't show that it left events out.** Take five events with reel `A001C007` and clip name `Mara close`: three with `* SCENE: 12`, one with `* SCENE: 13` and one with no scene. On 80 columns, pair a grade named `LOWTIDE_D04_A001C007_270105_R1AB_12A-3_grade_v02` with the first, and press `t`. README.md says that it "says how many" it left out, which is 2. The line is green, and reads:

    Attached LOWTIDE_D04_A001C007_270105_R1AB_12A-3_grade_v02 to 2 more events. Lef…

The message is already cut with a camera's file name, such as `A001C007_270105_R1AB.mov`, though the count still shows there. A second `t` gives no count.

**4. If two cuts in a row have one number, the second's name can go to the first.**

    001 A V C 00:00:01:00 00:00:05:00 01:00:00:00 01:00:04:00
    * SCENE: 1
    001 B V C 00:00:01:00 00:00:05:00 02:00:00:00 02:00:04:00
    * FROM CLIP NAME: 14-1 Street

These are no dissolve or key, and each has its own comment just below it, so reel B should be `14-1 Street`, in scene 14. The program gives that name to reel A, and leaves B with no name or scene. It does so even with a `TITLE:` line between them.

### For the owner to decide
I saw each of these. Most are deliberate, but they could hurt.
- **Should `t` work without a scene?** On a list whose clips have camera names, such as `A001C003.mov`, and no `* SCENE:` comments, it adds nothing. This is the open question in NOTES.md.
- **Should the outgoing side of a dissolve be graded?** Its line has no length, so it gets no grade, even in a fade to black, where it's the only picture. A clip that's seen only there isn't listed at all, and isn't in the count.
- **Should `--graded` replace a list whose grades came from elsewhere?** A colorist's own graded copy of the same cut is replaced without a question. So is last week's graded list after a slip in the name of `--out`, if you just press `q`. The only sign is `0 of 8 events graded`, afterwards.
- **Should Ctrl-C say that the graded list is out of date?** Unpair an event and press Ctrl-C, and the earlier list keeps that grade, with no message.
- **Should others be able to read the results?** A new CSV or graded list has mode 0600, even with a umask of 002, so another account can't conform from it. A file that's already there keeps its mode.
- **Should a grade whose numbers can't be found be refused?** `<ASC_SOP>(2 1 1)(0 0 0)(1 1 1)</ASC_SOP>`, `<SOPNode slope="2 1 1"/>` and `<SOPNode><slope>2, 1, 1</slope></SOPNode>` each give a neutral grade, with no warning.
- **Should comments with no `*` be read?** Such a `FROM CLIP NAME:` is ignored. Such an `ASC_SOP` stays in the graded list, below the new grade.
- **Should a line with four timecodes stop the program if it doesn't start with a digit?** With `O02` for `002`, the event is skipped silently, and its `* SCENE:` goes to the event above.
- **Should every list that mixes encodings be refused?** One Latin-1 byte in the title turns a UTF-8 `Café` into `CafÃ©`, with no warning.
- **Are these scenes and shares safe enough for `f`?** `101_12_3` and `101_14_1` are both in scene 101, and `2.39 matte` is in scene 2. If the scenes are renumbered, `--drop-stale` keeps a share on the old number, and `f` then fills a different scene.
- **Should a link to a grade file count as a second copy?** With grades.ccc and a link to it, every grade is listed twice.

## 2027-01-07, a second review, of b5cd067
The code is the same as above, so those bugs are still open and aren't repeated. I ran the built program on a terminal, with:
- scene comments around dissolves, fades and joined lists, and grade files with namespaces, entities and other tools' elements;
- the picker in several scripts and with odd punctuation, pasted text, keys pressed under a question, and removing everything;
- Ctrl-Z, and then `fg`, `bg`, `kill` or leaving the shell, none of which lost work;
- 600 runs of random keys, including `s`, `f` and `d`, among identical grades. Each was resumed, played on and undone, and then resumed with `--drop-stale` on changed inputs and shuffled rows. I checked rules 1 to 3, 6, 8 and 9, and that undo gave back the same CSV;
- a CSV saved by a text editor, pipes and devices as files, and a save that ran out of room;
- 5,000 grade files, and 20,000 events with one number or with Cyrillic names, each in under 2 s. On that many events, 100 scene fills and then 50 undos took 17 s.

I found no fault in pairing, undo or resuming. All of my inputs were written by hand or generated. The grades are example/grades.ccc, unless others are given.

### Bugs
**1. A picture takes a scene that was written for something else, so `f` grades another scene's footage.** I saw it in three places, each with no warning.

In a fade from black:

    001  A001 V C     09:00:00:00 09:00:02:00 01:00:00:00 01:00:02:00
    * FROM CLIP NAME: 12-1 Kitchen
    002  BL   V C     00:00:00:00 00:00:00:00 01:00:02:00 01:00:02:00
    002  A002 V D 024 21:00:00:00 21:00:02:00 01:00:02:00 01:00:04:00
    * FROM CLIP NAME: Black
    * SCENE: 12
    * TO CLIP NAME: 14-1 Street

Pair `a001c0` with 001, and press Up, `s` and `f`. NOTES.md says that a scene between the two names is the outgoing clip's, so the street is in scene 14 and should stay unmatched. It does if the `BL` is `A001`. The program puts the street in scene 12, and writes the kitchen's grade on it. It does the same with a dissolve that has only its `D` line.

In a fade to black:

    001  A001 V C     09:00:00:00 09:00:02:00 01:00:00:00 01:00:02:00
    001  BL   V D 024 00:00:00:00 00:00:02:00 01:00:02:00 01:00:04:00
    * FROM CLIP NAME: Kitchen
    * SCENE: 12
    * TO CLIP NAME: Black
    * SCENE: 14
    002  A002 V C     21:00:00:00 21:00:02:00 01:00:04:00 01:00:06:00
    * FROM CLIP NAME: 14-1 Street

Pair `a001c0` with the street, and press Up, `s` and `f`. By the same rule the kitchen is in scene 12, as its own comment says. The program puts it in 14, and gives it the street's grade.

And where a list with a scene in its heading is joined to another:

    TITLE: SCENE 12
    001  A001 V C 09:00:00:00 09:00:02:00 01:00:00:00 01:00:02:00
    * FROM CLIP NAME: 12-1 Kitchen
    TITLE: SCENE 14
    * SCENE: 14
    001  A002 V C 21:00:00:00 21:00:02:00 02:00:00:00 02:00:02:00
    * FROM CLIP NAME: 14-1 Street

With the same keys, the kitchen should stay in scene 12, since the comment is in another list. It moves to 14 and gets the street's grade, which is written below the second `TITLE:`.

**2. Another tool's notes in a grade file change the grade's numbers and its identifier.**

    <ColorCorrection id="A001C003" xmlns:v="urn:vendor" v:id="77">
      <SOPNode><Slope>1.1 1 0.9</Slope></SOPNode>
      <v:Monitor><v:Saturation>0</v:Saturation></v:Monitor>
    </ColorCorrection>

Pair it with any event, and quit with `--graded`. The grade has no SatNode, so its saturation should be 1 (NOTES.md: a missing one is neutral), or the file should be refused. Its identifier is `A001C003`. The program writes `*ASC_SAT 0`, which makes the shot black and white, and calls the grade `77`, with no warning. A standard `xml:id` after the `id` replaces it too, and a `<Slope>` inside a `<Description>` is taken as the grade's.

**3. The picker ranks a partial match above a whole word that's next to a star, a comma or a bracket.** Take the clips `12-31 Mara` and `12-3* Mara`, as a circled take may be marked, and type `12-3`. NOTES.md says that a name with the fragment as whole words ranks first, so take 3 should lead. The program selects take 31, so Enter pairs the wrong take. Likewise `tom` puts `12-1 Tomato insert` above both `12-3 Mara, Tom, Ann` and `12-2 (Tom) close`.

**4. With a pipe or the terminal as `--out`, the program hangs with no message.** Run it on the example with `--out /dev/stdout`, `--out >(cat)` or a named pipe. It can't save there, so it should say so and exit with 1, as it does for `--out /dev/null` and for a pipe as `--graded`. It shows nothing, and waits until it's stopped. No work is lost.

### For the owner to decide
I saw each of these, and they aren't in the list above.
- **Should a dropped line be named by its grade and event?** Pair events 001 and 003, move the cut into 003 by one frame, and run with `--drop-stale`. All that's said is `o.csv line 3: its event isn't in the edit list, or has changed`. The screen covers that until the run ends, and the CSV is replaced before the first key, so line 3 can no longer be looked up. Any pairing whose timecodes a recut has moved goes this way.
- **Should an identifier that's longer than the reel find its event?** With the grade `A001C007_270105_R1AB` and the reels `A001C003` and `A001C007`, as when it's the EDL that was truncated, the picker leads with `A001C003`. It doesn't say that nothing matched.
- **Should README.md say that `* SCENE:` goes below its event?** It tells the editor to add them, but not where. Written above each event, like a heading, the first is dropped and each of the rest goes to the event before. The scene of an event that's commented out with `*` also goes to the event before.
- **Whose is the scene in a dissolve that has only a `* FROM CLIP NAME:`?** The name goes to the outgoing clip and a `* SCENE:` just below it to the incoming one, which `f` then grades.
- **Should a take with a camera letter or a star count as a slate?** `12A-3A`, `12-3B` and `12-3*` have no scene, so `f` passes over them in silence and `t` does nothing for them. But `50mm 2` is in scene 50, and `23.98 Leader` in scene 23.
- **Should a comment that wraps be read as one?** If an old `* ASC_SOP` runs on to a second `*` line, that line stays in the graded list. A wrapped clip name loses its end, even if that's the take number.
- **Should a grade's MediaRef be shown when it has an id too?** With `id="cc0003"` and `<MediaRef ref="A001C003.mov"/>`, only `cc0003` is kept, and the name that would find the event is nowhere on the screen or in the CSV.
- **Should Windows-1252 be read as such?** Its curly apostrophe, dash and `Š` become control characters in the CSV, even from a grade file that declares that encoding.
