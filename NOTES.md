# Notes
There are no open questions about the spec.

## Rules that must always hold
1. Nothing that the satellite does before the upload has ended is changed.
2. A combined list fits the onboard slots, and each of its commands finds its instrument in the right state, free and warmed up, and has room on the recorder.
3. Each instrument is left in the state that the timetable in charge expects. That's the plan after a switch or in a detour's span, and the running timetable from BACK on. A detour keeps every running command from BACK on, and changes nothing for an instrument that it doesn't borrow.
4. Every observation that a list drops, misses or strands is listed, and a protected one is never lost without an operator's waiver. So a protected observation that a list adds is played back after it ends, or waived.
5. A list is released only after one person has reviewed it and another has approved it. Nobody who waives, reviews or approves it is its planner, its proposer or its plan's author.
6. Any edit cancels an approval, unless the list has been exported or may be on board. Such a list stays as it is until UPLOADED or CANCEL names it, and UPLOADED makes exactly that list the running one.
7. A proposal is made from the saved plan and mission, for the next contact, and its number is never given to another list.
8. A list that's too large to record as uploaded is refused before anyone signs it.
9. Those who sign a proposal are shown each protection that LOAD took from an observation still to come.
10. The first LOAD after an upload never removes a command still to come, unless it says ANYWAY.
11. MOMENTS with UNTIL or FROM agrees with PROPOSE at every second that it tries.
12. A plan has one planner at a time, who alone can SUBMIT or PROPOSE it, and nobody has more than 20 plans.
13. ASSIGN changes no command or protection in any plan or list, and touches no other plan.

## Other rules that a user would notice
### Timetables
- The upload falls anywhere in the next contact that hasn't begun. So every command up to that contact's last second is fixed, and every command from its first second on needs a slot and is listed by SHOW and EXPORT.
- Instruments depend on each other only through the recorder, and a playback needs no contact.
- A plan has to be safe by itself, even for a detour, from the model's first states. So it includes any power-on that it relies on, even one in the past.
- Plans outlive a LOAD, and are checked against the new model when they're next used.
- Commands in the same second run in the order that they're listed. In a detour, the running commands come first, then the bridges, and then the plan's.

### Switches and detours
- A switch replaces everything, so an instrument that the plan never mentions is bridged back to its first state.
- A switch or a detour has to take over at least one of the plan's commands. MOMENTS skips a second that doesn't, and PROPOSE gives the reason `the replacement has no commands left`.
- MOMENTS tries the second after the contact and after each later command, or with FROM the second after each command of either timetable. It lists only the first of a run that has the same obstacle. PROPOSE takes any second that works.
- MOMENTS doesn't look at the size of the history, so PROPOSE can answer `ERR history` for a moment that it lists.
- Each instrument gets the fewest bridging commands that are in time, each as early as it can be, and all before its next command. A bridge has to end within the year 9999.
- If a detour has several obstacles, the reason is the first of these: the upload, an empty span, a way out, a way back, the recorder and the slots. Instruments are tried in the model's order.
- The recorder's excess is the most that it would be over at any time, which may be after a detour's return.

### Losses
- An observation is kept only if the same command is issued at the same time with the same name, so moving one counts as losing it.
- An observation that was made before the contact can be stranded too.
- Protection goes by name, and either timetable can give it. A waiver covers every loss of that name in one proposal.
- The `unprotected` lines follow the losses, by time, instrument, command and name. Such an observation ends when the model that it had then says.

### Proposals and uploads
- A proposal is `proposed`, `reviewed`, `approved` and then `exported`. Once its contact has begun, it's `uplinking` if it was approved, and otherwise `expired`.
- Waivers, reviews and approvals have to come before the contact begins, and an export by its end, by the server's clock.
- Sending a plan, a model or the contacts again counts as an edit, even if nothing in them has changed. Submitting a plan again makes the sender its author.
- A list's first EXPORT saves its hold, so it's refused if the disk is full. A repeat saves nothing.
- Recording an upload removes its plan and cancels the other proposals. Until then, MOMENTS and PROPOSE start from the old running timetable with no warning, and approving a second proposal gets `ERR conflict`.
- A LOAD that leaves out an uploaded command gets any other refusal first.

### ASSIGN
- Its refusals are tried in this order: `usage`, `missing` for the plan, `denied` for the sender, `missing` for the person, `uplinking`, `quota`, and `denied` for a signer. Assigning a plan to its present planner skips the last three.
- The person needn't be connected, and can't have a space in their name. Someone who can no longer sign in is `ERR missing`, even if the plan is theirs already.
- STATUS, SHOW and the report of a later upload name the new planner.

### Connections and documents
- A change that got no reply may still be being saved, so it can appear a moment after a look that didn't show it.
- A time may have an offset, and is given back in UTC. A leap second is read as the second after it.
- A document that's cut off before its END changes nothing. END may be in either case, and can't be followed by a comment. A blank line between requests gets no reply.
- Lines end in LF or CR LF. A document with a lone CR, U+000B, U+000C, U+0085, U+2028 or U+2029 in the middle of a line is refused. One at the end of a comment hides nothing, so it's allowed.
- A connection is closed after a failed LOGIN, a line or a document that's too long, 30 minutes of silence, or a request that takes over 10 minutes to arrive.

### Data from earlier versions
- A plan that was saved before its author was recorded counts as written by the planner that it had then.
- Nothing is known of an EXPORT, a lost protection or an upload from before each was recorded. So such a list isn't held until it's exported again or its contact begins, such a protection has no `unprotected` line, and such an upload doesn't start the check on LOAD.
