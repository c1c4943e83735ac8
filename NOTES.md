# Notes

## Settled by the owner
- The upload falls anywhere in the next contact that hasn't begun. So every command up to that contact's last second is fixed, and every command from its first second on needs a slot.
- The planner, the reviewer and the approver are three people.
- Whoever proposed a list or last submitted its plan can't sign it, however often the plan is assigned. ASSIGN to someone who has signed is `ERR denied`.
- A protected observation may be lost, if an operator waives it by name, with a reason.
- Instruments depend on each other only through the recorder, and a playback needs no contact.
- The server doesn't forget past commands by itself. An operator trims them by LOAD when PROPOSE answers `ERR history`.
- LOAD states what's on board, and names only observations still to come. Signers aren't told if it unprotects one that's waiting on the recorder, or removes a protected one's playback.
- A detour doesn't take a longer way out so that it can return.
- A list that an earlier version approved can still be exported, even if its report lacks a stranded observation.

## Rules that must always hold
1. Nothing that the satellite does before the upload has ended is changed.
2. Every command in a combined list finds its instrument in the right state, free and warmed up, and has room on the recorder.
3. A switch never leaves an instrument in a state that the replacement doesn't expect. Nor does a detour, except that from BACK on it's the running timetable whose expected states count.
4. Every observation that a switch or a detour drops, misses or strands is listed, and a protected one is never lost without an operator's waiver.
5. A combined list fits the onboard command slots.
6. A list is released only after one person has reviewed it and another has approved it, and neither is its planner, the one who proposed it or the one who last submitted its plan. Nor is anyone who waived one of its losses.
7. Any edit cancels an approval, or is refused because the list is held.
8. A proposal is made from the saved plan and mission, for the next contact, and its number is never given to another list.
9. A list that has been exported, or may be on board, stays as it is until UPLOADED or CANCEL names it, and UPLOADED makes exactly that list the running one.
10. A list that's too large to record as uploaded is refused before anyone signs it.
11. Those who sign a proposal are shown each protection that LOAD took from an observation still to come.
12. A detour changes nothing for an instrument that it doesn't borrow. Every running command from BACK on is kept, and each instrument ends as the running timetable would have left it.
13. MOMENTS with UNTIL or FROM agrees with PROPOSE at every second that it tries.
14. ASSIGN changes no command or protection in any plan or list, and touches no other plan.
15. A plan has one planner at a time, and only that person can SUBMIT or PROPOSE it.
16. Nobody has more than 20 plans.
17. The first LOAD after an upload never removes a command still to come, unless it says ANYWAY.
18. A protected observation that a list adds is played back after it ends, or waived.

## Other rules that a user would notice
- A replacement has to be safe by itself, even for a detour, starting from the model's first states and an empty recorder. So it includes any power-on that it relies on, even one in the past.
- In a switch it replaces everything, and an instrument that it never mentions is bridged back to its first state.
- An instrument counts as fully warmed up in its first state.
- A switch or a detour has to take over at least one of the replacement's commands. For both, the reason given is `the replacement has no commands left`.
- MOMENTS lists the second after the contact and after each later command, and only the first of a run that has the same obstacle. PROPOSE takes any second that works.
- Each instrument gets the fewest bridging commands that are in time, each as early as it can be, and all before the replacement's next command for it, or on the way back the running timetable's.
- A bridge has to end within the year 9999, so a detour that needs one can't return at its last second.
- If a detour has several obstacles, the reason is the first of these: the upload, an empty span, a way out, a way back, the recorder and the slots. Instruments are tried in the model's order.
- The recorder's excess is the most that it would be over at any time, which may be after a detour's return.
- MOMENTS doesn't look at the size of the history, so PROPOSE can answer `ERR history` for a moment that it lists.
- Commands in the same second run in the order that they're listed.
- An observation is kept only if the same command is issued at the same time with the same name, so moving one counts as losing it.
- Protection goes by name, and either timetable can give it. A waiver covers every loss of that name in one proposal.
- An observation whose protection was taken ends when the model that it had then says. Two at the same time on one instrument are ordered by command, and then by name.
- SHOW and EXPORT list the commands from the start of the contact. The earlier ones stay in RUNNING until the next LOAD.
- Waivers, reviews and approvals have to come before the contact begins, and an export by its end, by the server's clock.
- A list's first EXPORT saves its hold, so it's refused if the disk is full. A repeat saves nothing.
- A proposal that an earlier version saved keeps its report. If that lacks an observation that's stranded by today's rule, REVIEW and APPROVE answer `ERR stage` until it's proposed again.
- An EXPORT from before exports were held left no record, so that list has to be exported again to be held. Nor is a protection known that a LOAD took before those were remembered.
- Only one proposal can be approved at a time. Recording its upload removes its plan and cancels the other proposals, and SHOW keeps its report for good.
- Until that upload is recorded, MOMENTS and PROPOSE still start from the old running timetable, with no warning. Such a proposal can't be approved unless the other is canceled.
- Sending a plan, a model or the contacts again counts as an edit, even if nothing in them has changed.
- ASSIGN can't name someone whose name has a space in it. Someone who can no longer sign in is `ERR missing`, even if the plan is theirs already.
- A plan that was saved before its author was recorded counts as written by the planner that it had then.
- An upload that was recorded before LOAD had to keep its commands doesn't start that check.
- Plans outlive a LOAD, and are checked against the new model when they're next used.
- A change that got no reply may still be being saved, so it can appear a moment after a look that didn't show it.
- A leap second is read as the second after it.
- A document that's cut off before its END changes nothing. END can't be followed by a comment.
- Lines end in LF or CR LF. A document with a lone CR, U+000B, U+000C, U+0085, U+2028 or U+2029 in the middle of a line is refused. One at the end of a comment hides nothing, so it's allowed.
- A connection is closed after a failed LOGIN, a line or a document that's too long, 30 minutes of silence, or a request that takes over 10 minutes to arrive.
