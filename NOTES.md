# Notes

## Open questions
- **Where does an event's scene come from?** An EDL has no field for it. For now it's a `* SCENE:` comment, or else the number of a slate-style clip name such as `12A-3`. No grade can be shared across an event that has neither.
- **Is 12A part of scene 12?** In a clip name, yes: the letter is taken as a setup. A `* SCENE:` comment is taken as it's written, so there 12A and 12 differ.
- **Should marking a grade as shared attach it to the whole scene?** For now it doesn't, since a wrong grade costs more than a key press. One more key attaches it to the scene's ungraded events.
- **What form should the paired list take?** For now it's one CSV file, with the unmatched grades and events below the pairs. No EDL is written.

## Rules that must always hold
1. A grade is attached to at most one event, unless I marked it as shared.
2. A shared grade is attached only to events in the scene that I marked.
3. Every event has at most one grade.
4. A grade or an event that I removed leaves no pairing behind.
5. Working on one grade or event never disturbs the other pairings.
6. Every grade and event that I kept is written out, either as paired or as unmatched, and never as both.
7. The work that I saved is never overwritten or dropped without my say.
