# Reviews

## 2027-01-07, of db13396
I ran the built program on a terminal, with:
- edit lists that have dissolves, fades, keys, sound, repeated numbers and mixed encodings, or were joined or cut short, and odd grade files;
- 900 runs of random pairing, `t`, `x` and `u`, resumed and compared with a model in both the CSV and the graded list;
- names with quotes, formulas, control characters and accents, in the picker and through a resume;
- signals, a closed terminal, two runs on one CSV, links, a CSV cut short, a list replaced during a run, and tiny screens;
- 20,000 events and 4,000 grades, with 300 rounds of pairing and `t` and then 20 undos, which took 16 s in all.

I found no fault in pairing, undo, saving or resuming. Three of the four bugs are in reading the list, on inputs that I wrote by hand. The grades below are example/grades.ccc.

### Bugs
**1. A sound line's comments go to the picture that has its number, so `f` and `t` grade other footage.**

    001  A001 V C 09:00:00:00 09:00:02:00 01:00:00:00 01:00:02:00
    * FROM CLIP NAME: 12-1 Kitchen
    002  A002 V C 21:00:00:00 21:00:02:00 01:00:02:00 01:00:04:00
    * FROM CLIP NAME: 14-1 Street
    002  S001 A C 09:00:02:00 09:00:04:00 01:00:02:00 01:00:04:00
    * FROM CLIP NAME: 12-1.wav
    * SCENE: 12

Pair `a001c0` with 001, and press Up, `s` and `f`. The street is in scene 14, and only the sound under it is from 12, so 002 should stay unmatched (rule 2). The program gives 002 scene 12, and writes the kitchen's grade on it, with no warning.

Names cross over too:

    001  A001 V C 09:00:00:00 09:00:02:00 01:00:00:00 01:00:02:00
    * SCENE: 12
    001  MUS  A C 00:00:00:00 00:00:02:00 01:00:00:00 01:00:02:00
    * FROM CLIP NAME: Theme.wav
    002  A001 V C 11:00:00:00 11:00:02:00 01:00:02:00 01:00:04:00
    * SCENE: 12
    002  MUS  A C 00:00:02:00 00:00:04:00 01:00:02:00 01:00:04:00
    * FROM CLIP NAME: Theme.wav

Pair `a001c0` with 001, and press Up and `t`. Neither picture has a clip name, so each is a take of its own, and `t` should add nothing (rule 13). The program names both `Theme.wav`, and grades 002. Likewise, if one number has a picture dissolve and then a sound dissolve, with the picture's two names and then the sound's two below all four lines, the picture gets the incoming sound's name and loses its scene.

**2. An event vanishes without a word where two lists were joined.** Here `\xe9` is one Latin-1 byte, and `\xef\xbb\xbf` is the second list's byte-order mark:

    001  A001 V C 00:00:01:00 00:00:02:00 01:00:01:00 01:00:02:00
    * FROM CLIP NAME: 12-1 Caf\xe9
    \xef\xbb\xbf002  A002 V C 00:00:02:00 00:00:03:00 01:00:02:00 01:00:03:00
    * FROM CLIP NAME: 14-1 Street

Pair a grade with 001, and quit with `--graded`. Both events should be listed (rule 6), as they are when it's all UTF-8, or the list should be refused. The program leaves 002 out, says `1 of 1 events graded` and exits with 0. If 002 has `* SCENE: 14`, then 001 moves to scene 14.

An event is lost in the same way if its line starts with the Ctrl-Z byte that ended a DOS list, or if a marked first line is an event and there's Latin-1 further down. Each needs an event just after the mark or byte, with no `TITLE:` line between.

**3. With a long identifier, `t` doesn't show that it left events out.** Take five events with reel `A001C007` and clip name `Mara close`: three with `* SCENE: 12`, one with `* SCENE: 13` and one with no scene. On 80 columns, pair a grade named `LOWTIDE_D04_A001C007_270105_R1AB_12A-3_grade_v02` with the first, and press `t`. README.md says that it "says how many" it left out, which is 2. The line is green, and reads:

    Attached LOWTIDE_D04_A001C007_270105_R1AB_12A-3_grade_v02 to 2 more events. Lef…

The message is already cut with a camera's file name, such as `A001C007_270105_R1AB.mov`, though the count still shows there. A second `t` gives no count.

**4. If two cuts in a row have one number, the second's name can go to the first.**

    001 A V C 00:00:01:00 00:00:05:00 01:00:00:00 01:00:04:00
    * SCENE: 1
    001 B V C 00:00:01:00 00:00:05:00 02:00:00:00 02:00:04:00
    * FROM CLIP NAME: 14-1 Street

These are no dissolve or key, and each has its own comment just below it, so reel B should be `14-1 Street`, in scene 14. The program gives that name to reel A, and leaves B with no name or scene. It does so even with a `TITLE:` line between them.

### For the owner to decide
I saw each of these. Most are deliberate, but they could hurt.
- **Should `t` work without a scene?** On a list whose clips have camera names, such as `A001C003.mov`, and no `* SCENE:` comments, it adds nothing. This is the open question in NOTES.md.
- **Should the outgoing side of a dissolve be graded?** Its line has no length, so it gets no grade, even in a fade to black, where it's the only picture. A clip that's seen only there isn't listed at all, and isn't in the count.
- **Should `--graded` replace a list whose grades came from elsewhere?** A colorist's own graded copy of the same cut is replaced without a question. So is last week's graded list after a slip in the name of `--out`, if you just press `q`. The only sign is `0 of 8 events graded`, afterwards.
- **Should Ctrl-C say that the graded list is out of date?** Unpair an event and press Ctrl-C, and the earlier list keeps that grade, with no message.
- **Should others be able to read the results?** A new CSV or graded list has mode 0600, even with a umask of 002, so another account can't conform from it. A file that's already there keeps its mode.
- **Should a grade whose numbers can't be found be refused?** `<ASC_SOP>(2 1 1)(0 0 0)(1 1 1)</ASC_SOP>`, `<SOPNode slope="2 1 1"/>` and `<SOPNode><slope>2, 1, 1</slope></SOPNode>` each give a neutral grade, with no warning.
- **Should comments with no `*` be read?** Such a `FROM CLIP NAME:` is ignored. Such an `ASC_SOP` stays in the graded list, below the new grade.
- **Should a line with four timecodes stop the program if it doesn't start with a digit?** With `O02` for `002`, the event is skipped silently, and its `* SCENE:` goes to the event above.
- **Should every list that mixes encodings be refused?** One Latin-1 byte in the title turns a UTF-8 `Café` into `CafÃ©`, with no warning.
- **Are these scenes and shares safe enough for `f`?** `101_12_3` and `101_14_1` are both in scene 101, and `2.39 matte` is in scene 2. If the scenes are renumbered, `--drop-stale` keeps a share on the old number, and `f` then fills a different scene.
- **Should a link to a grade file count as a second copy?** With grades.ccc and a link to it, every grade is listed twice.
