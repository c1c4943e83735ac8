# Notes

## Open questions about the spec
SPEC.md is a brief. Where it's silent, these are the answers that the program takes.

- **When does the upload happen?** At any time in the next contact that hasn't begun yet. So every command up to that contact's last second is fixed, and every command from its first second on needs a slot.
- **How separate is the approval?** The planner, the reviewer and the approver are three different people.
- **May a protected observation be lost at all?** Yes, if an operator waives it by name, with a reason.
- **Do instruments depend on each other?** Only through the recorder. A model can't say that one needs another to be on, or that a playback needs a ground contact.

## Rules that must always hold
1. Nothing that the satellite does before the upload has ended is changed.
2. Every command in a combined list finds its instrument in the right state, free and warmed up, and has room on the recorder.
3. A switch never leaves an instrument in a state that the replacement doesn't expect.
4. Every observation that a switch loses is listed, and a protected one is never lost without an operator's waiver.
5. A combined list fits the onboard command slots.
6. A list is released only after one person has reviewed it and another has approved it, and neither is its planner.
7. Any edit cancels an approval.
