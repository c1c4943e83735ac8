# Satellite Timetable Splice
A TCP console that finds where a revised weather satellite timetable can take over from the running one without leaving an instrument in the wrong state.

A planner submits a replacement list. The server follows both lists through a model of the satellite, and finds the moments after the next ground contact at which a switch is possible, adding bridging commands where they're needed. The replacement can take over for good, or for a detour that returns to the routine. After a review and a separate approval, it releases the combined list and the observations lost.

## Running it
Build it with `stet build`. Then, in bash:

```bash
export TOKENS=pat:pat-example-token,rita:rita-example-token,abe:abe-example-token
tmp/main --listen 127.0.0.1:7000 --operator rita --operator abe --data data &
sleep 1

# Signs in, and sends what's on standard input. Any line client, such as nc, will do as well.
as() (
  exec 3<> /dev/tcp/127.0.0.1/7000
  { echo "LOGIN $1-example-token"; cat; echo QUIT; } >&3
  cat <&3
)

as rita < example/mission.txt
as pat < example/storm.txt
as pat <<< 'MOMENTS storm'
as pat <<< 'PROPOSE storm 2099-03-01T10:20:01Z'
as rita <<< 'SHOW 1'
as rita <<< 'WAIVE 1 calibration it can wait a day'
as rita <<< 'REVIEW 1'
as abe <<< 'APPROVE 1'
as abe <<< 'EXPORT 1'
kill $!
```

MOMENTS and SHOW print, in part:

    switch 2099-03-01T10:20:01Z bridging 2 slots 9 lost 2 protected 1
    blocked 2099-03-01T10:30:01Z imager can't go from standby to zoomed in time
    switch 2099-03-01T11:30:01Z bridging 2 slots 9 lost 2 protected 0

    running 2099-03-01T10:20:00Z sounder power_on
    bridge 2099-03-01T10:20:01Z imager zoom_in
    bridge 2099-03-01T10:20:01Z sounder power_off
    replacement 2099-03-01T10:35:00Z imager close_up storm-1
    dropped 2099-03-01T11:30:00Z sounder calibrate calibration protected

That switch turns the sounder off for good. A detour borrows just the imager, and hands it back. To try one, start on an empty data folder, and after the first two requests send:

```bash
as pat <<< 'MOMENTS storm FROM 2099-03-01T10:10:01Z'
as pat <<< 'PROPOSE storm 2099-03-01T10:10:01Z UNTIL 2099-03-01T11:00:01Z'
as rita <<< 'SHOW 1'
```

They print, in part:

    return 2099-03-01T11:00:01Z bridging 2 slots 8 lost 2 protected 0
    return 2099-03-01T12:10:01Z bridging 1 slots 9 lost 1 protected 0

    switch 2099-03-01T10:10:01Z
    return 2099-03-01T11:00:01Z
    bridge 2099-03-01T10:10:01Z imager zoom_in
    replacement 2099-03-01T11:00:00Z imager close_up storm-2
    bridge 2099-03-01T11:01:00Z imager zoom_out
    running 2099-03-01T11:30:00Z sounder calibrate calibration
    dropped 2099-03-01T10:30:00Z imager full_disk disk-1030
    missed 2099-03-01T12:00:00Z imager close_up storm-3

For real use, give each person one random token. The connection isn't encrypted, so keep it on loopback or in a tunnel.

## The console
A connection begins with `LOGIN token`. A request is one line, and those marked `…` are followed by a document and then `END`. A reply is any number of lines and then `OK`, or else one line of `ERR code message`. A change is on disk before its `OK`. After `ERR uncertain` or no reply, look before you send it again.

| Who | Request | What it does |
|-|-|-|
| Operator | `CONTACTS …` | Sets the ground contacts, as lines of `START END` |
| Operator | `LOAD …` | Sets the model and the running timetable |
| Operator | `LOAD ANYWAY …` | The same, even if it erases uploaded commands |
| Anyone | `SUBMIT plan …` | Adds a replacement timetable, or replaces one's own |
| Anyone | `MOMENTS plan` | Lists the moments for a switch with their costs, and why others are blocked |
| Anyone | `MOMENTS plan UNTIL BACK` | Lists the starts for a detour with that return |
| Anyone | `MOMENTS plan FROM TIME` | Lists the returns for a detour with that start |
| Its planner | `PROPOSE plan TIME` | Makes a numbered proposal for a switch at that time |
| Its planner | `PROPOSE plan TIME UNTIL BACK` | Makes one for a detour |
| Anyone | `SHOW n` | Shows its combined list, losses and signatures |
| Operator | `WAIVE n observation reason` | Accepts the loss of a protected observation |
| Operator | `REVIEW n`, `APPROVE n` | Signs it. The planner, the reviewer and the approver are three people |
| Anyone | `EXPORT n` | Gives the approved list and the observations lost, and holds the list |
| Operator | `UPLOADED n` | Records that it's on board, and makes it the running timetable |
| Operator | `CANCEL n` | Drops a proposal, or records that it never went up |
| Its planner or an operator | `DISCARD plan` | Removes a plan |
| Its planner or an operator | `ASSIGN plan person` | Makes that person the plan's planner |
| Anyone | `STATUS`, `RUNNING`, `PLAN plan`, `HELP`, `QUIT` | |

A switch at a time keeps the running commands before it, and takes the replacement's from then on. An observation is `dropped` if it's the running timetable's and won't be made, and `missed` if it's the replacement's.

The third kind of loss is an observation that's made but never comes down. The recorder plays back oldest first, beginning with what it held at first. An observation is played back if all of its space is freed, and the same list has a command with `frees` above 0 at or after the second when the observation ends. One that takes no space always counts as played back. Each timetable is followed to its end, and the replacement from an empty recorder. An observation in the combined list is `stranded` if that list never plays it back, though the running timetable or the replacement, by itself, makes the same observation and plays it back. That includes one made before the contact. A protected observation that the list never plays back is also stranded whenever the running timetable doesn't make it. Stranding blocks no switch and changes no command, but MOMENTS counts it, and a protected one needs a waiver.

These can still stay on the recorder with no line:
- An unprotected observation that neither timetable plays back by itself.
- A protected one that the running timetable makes, if neither timetable plays it back by itself. That's so even if only the plan protects it, if the running timetable's last playback comes before it ends, or if an earlier upload added it under a waiver.
- The rest of one whose space was freed while it was being made. Room is counted as each command is issued, so any later playback counts for it, however small.
- What the recorder held at first, which has no name.

`LOAD` records what's on board, so it needs no waiver. It names each protected observation still to come that it leaves out or no longer protects, as `no-longer-protected`. The server remembers those, until the running timetable has the same observation protected again. A proposal has a line `unprotected TIME INSTRUMENT COMMAND NAME by OPERATOR` for each that hadn't ended when it was proposed, whether or not the switch loses it. These follow the losses, by time and then by instrument. They need no waiver, and MOMENTS doesn't count them.

That covers only observations still to come. Nobody is told if a `LOAD` unprotects one that's already waiting on the recorder, so a list can then strand it with no waiver. Nor is anyone told if a `LOAD` removes a protected observation's playback, and a list that doesn't play it back either then shows no loss.

An edit to a plan or to either of its times cancels its proposal, and `LOAD` or `CONTACTS` cancels them all. But an approved list is held from its first `EXPORT`, or from the start of its contact if that's sooner. An edit that would cancel it then gets `ERR uplinking`, until an operator sends `UPLOADED` or `CANCEL`. An exported list's stage is `exported` until its contact begins, and `uplinking` from then on. `UPLOADED` has to wait for the contact.

### Loading after an upload
From `UPLOADED` until a `LOAD` is accepted, a `LOAD` has to keep every running command that's later than the server's clock, with the same time, instrument, command and name. Otherwise it answers `ERR conflict`, names the first one missing, and changes nothing. Its other refusals come first. To write one that passes, start from the lines of `RUNNING`. `LOAD ANYWAY` skips this check, and no other.

A `LOAD` can still erase:
- Anything, if it says `ANYWAY`, or once one `LOAD` has been accepted since the upload. So an old document that's sent second gets through.
- Commands at or before the server's clock, even one that's still going on. Nothing checks that its `instrument` and `recorder` lines say what those left.
- Protections, which it names as described above, and what the model says that a command does.
- A list that went on board but was canceled, and not recorded by `UPLOADED`.

If the model and the commands still to come don't fit in one document, only `LOAD ANYWAY` is accepted until enough of them have passed.

### Handing a plan over
After `ASSIGN storm pia`, the plan is pia's to SUBMIT, PROPOSE, DISCARD or ASSIGN, and counts toward her 20. The person is any name in `TOKENS`, written exactly, and needn't be connected. Assigning isn't an edit, so the plan's proposal keeps its number, list, waivers, signatures and stage. STATUS, SHOW and the report of a later upload name the new planner.

A refusal changes nothing. They're tried in this order, and assigning a plan to its present planner skips the last three:

| Refusal | When |
|-|-|
| `ERR usage` | There are too few or too many words, or the plan's name is bad |
| `ERR missing` | There's no such plan |
| `ERR denied` | The sender is neither its planner nor an operator |
| `ERR missing` | There's no such person |
| `ERR uplinking` | The plan's list is held |
| `ERR quota` | The person has 20 plans already |
| `ERR denied` | The person has waived a loss in its proposal, or reviewed or approved it |

A release still takes three people. So a signer can take the plan only once that proposal is canceled, and an operator who hands a plan over still can't sign a proposal that they made. Nor can whoever last submitted the plan's text, until another planner has submitted it, even unchanged. Each gets `ERR denied` from WAIVE, REVIEW and APPROVE.

### Detours
A detour's span runs from TIME up to, but not including, BACK. It borrows each instrument for which the plan has a command in the span. Its list has the plan's commands in the span, and every running command except those in the span for a borrowed instrument. Within one second, running commands come first, then bridges, and then the plan's.

Only borrowed instruments are bridged. The way out is chosen first, starts no earlier than TIME, and has to suit only the plan's commands in the span. The way back starts no earlier than BACK. It has to suit the running commands from then on, and leave the instrument to end as the running timetable would. If it can't, the reason for `blocked` begins with `return: `. The whole list has to fit the recorder and the slots.

A detour never takes a longer way out so that it can return. If the plan leaves an instrument in the state that it was bridged to, a slow way out can leave too little warm-up for a running command after BACK. The detour is then blocked, even if more and quicker bridges would have done.

Otherwise a detour is a proposal like any other, so the plan's observations outside the span count as missed unless the running timetable makes them. Its reports have a `return` line after the `switch` line.

`MOMENTS plan UNTIL BACK` tries the same seconds as for a switch, and `MOMENTS plan FROM TIME` tries the second after each command of either timetable. Both skip a second whose span has none of the plan's commands, and give the figures of the whole detour. Each takes about a second on the largest documents, though a model with hundreds of competing bridges for one instrument can take ten or more.

### Models and timetables
`LOAD` takes all of these lines, and `SUBMIT` takes the last two kinds. Times are RFC 3339 in whole seconds, lengths are in seconds, and `#` starts a comment.

| Line | Meaning |
|-|-|
| `slots N` | How many commands the satellite can hold |
| `recorder N`, `recorder N used N` | The recorder's size, and what it holds at first |
| `instrument NAME STATE` | An instrument, and its state before a timetable's first command |
| `command INSTRUMENT NAME FROM TO` | A command, and the states before and after it. Its options are below |
| `TIME INSTRUMENT COMMAND` | A timed command. One that records is followed by its observation's name |
| `protect NAME` | Protects the observations of that name |

| Option | Meaning |
|-|-|
| `warm-up N` | The instrument has to have been in FROM for this long, since the end of the command that put it there |
| `lasts N` | The instrument takes no other command for this long. It's 1 by default, and required with `records` |
| `records N`, `frees N` | Takes or frees recorder space as the command is issued. Put `frees` on the command that ends a long playback |
| `bridge` | The server may add this command by itself. It can't record or free |

A document can have 10,000 lines of 512 bytes. A model can have 10,000 slots, 32 instruments and 500 commands, and each person can have 20 plans. The largest plan and its proposal take about 10 MB of memory, and more with a long running timetable.

Each upload adds its commands to the running timetable, which holds 56 MiB. That's about 230,000 commands with the longest names, or 600,000 with short ones. Then `PROPOSE` answers `ERR history`, until an operator sends a `LOAD` without the past commands, whose `instrument` and `recorder` lines say what those commands left. A proposal's `unprotected` lines count toward the same 56 MiB, each as about one command.

### Upgrading
When you upgrade, cancel any list that an earlier version approved and that hasn't gone up, and propose it again. It can still be exported, but its report may lack a stranded observation.

## What's proved, and what isn't
**Proved,** of the two timetables, the model and the contact that a combined list is built from:
- Until the contact has ended, the combined list is exactly the running one.
- For a switch, the list has the running commands before the switch, the replacement's from then on, and nothing else but bridges.
- For a detour, the list has the replacement's commands in the span, and every running command except those in the span for a borrowed instrument. It has nothing else but bridges. So every running command from BACK on is kept, and an instrument that isn't borrowed has exactly its running commands.
- Every observation in either timetable is in the list, or is reported as dropped or missed. Every stranded one is reported too, and nothing else is.
- A protected observation that the list adds to the running timetable's is played back, or is reported as a protected loss. If it takes space, it counts as played back only if the list has a playback once it has ended.
- An observation that either timetable protects stays protected if it's made, and its loss is marked as protected.

The first three rely on the bridges being allowed ones, at allowed times. That's checked on every call, as described below.

**Proved** of timetables and proposals:
- A timetable passes the safety check exactly when it's in order, and each command has its state, its waits and its recorder space. An instrument counts as free and warmed up in its first state, so the check knows nothing of a past command that a LOAD left out.
- A timetable protects just the names in its `protect` lines, and a saved plan has a line for each command and each protection. Splitting a document into words, and that a saved plan reads back the same, are only tested.
- A proposal can't be reviewed until each protected loss has been waived. It's released only after one person has reviewed it and another has approved it.
- Nobody who waives, reviews or approves a proposal is its planner, the one who proposed it or the one who last submitted its plan, however often the plan is assigned.

**Proved** of every request that writes:
- A saved proposal has the list that's built from the saved plan, model and running timetable, and its planner and author are the plan's. A plan's author is whoever last submitted it. The proposal was made for the contact that was next, by the server's clock.
- No request can change a plan's text, the model, the running timetable or the contacts, and keep a proposal that was made from them.
- A new list, with its `unprotected` lines, is within the 56 MiB that the running timetable can hold. How its size is measured, and that the store then saves it, are only tested.
- Each PROPOSE starts with no signatures, even for the same list, and its number is higher than any that was given before, even to a canceled one.
- A plan has one planner, and only they can write its text or propose it. Only an operator can load, set contacts, sign, cancel a proposal by CANCEL or record an upload. A signature is its sender's, and stays as long as its proposal does.
- Only ASSIGN changes a plan's planner. It comes from that planner or an operator, and names a person whom the server knows. It keeps the plan's text and author, keeps its proposal's number, list and signatures, and touches no other plan or proposal.
- Nobody has more than 20 plans. Counting a person's plans is only tested.
- One proposal at most is approved. Once it's exported, it stays as it is until UPLOADED or CANCEL names it, whatever the clock says. Even without an EXPORT, it's held in the same way once its contact has begun, unless the server's clock is set back to before the contact.
- If LOAD takes the protection from an observation still to come, the server remembers that and who sent it, until the running timetable protects the observation again. A new proposal lists each such observation that hasn't ended.
- UPLOADED makes exactly that approved list the running timetable, and keeps its losses and `unprotected` lines for good. Apart from LOAD, nothing else changes the running timetable or the model.
- The first LOAD that's accepted after an upload has every running command that's later than the server's clock, with the same time, instrument, command and name, unless it says ANYWAY.

**Proved** of replies:
- SHOW and EXPORT name every dropped, missed and stranded observation, and mark the protected ones. They have each of the proposal's `unprotected` lines.
- EXPORT answers only for an approved list, and gives each of its commands from the start of the contact. It puts them in order and adds no others. That this still holds once its lines are joined into one reply is only tested.
- LOAD names each protected observation still to come that it leaves out or no longer protects.

The proofs start from a request that has been read, and from who sent it, and stop at the text of the reply. They assume that the store library works, and that the data was written by this program from an empty folder. Most of them say what can't happen, and not that a valid request is accepted.

**Checked on every call,** because the search isn't proved: each combined list passes that safety check, leaves each instrument in the state that the replacement would (or after a detour, the running timetable), and fits the slots. Each bridge is a command that the model marks as one, and comes no earlier than the switch or the detour's start. In a detour, it's for a borrowed instrument. If a check failed, so would the request, and nothing would be saved.

**Only tested:**
- That the search misses no moment, uses the fewest bridging commands and gives the right counts in MOMENTS, and that each stranded observation is listed once, in order. These are compared with a brute-force search on random small satellites.
- That a detour is blocked only as described above and for the right reason, that its bridges are the fewest and end soonest, that its way back waits for BACK, the order within a second, and that both listings agree with PROPOSE. These are compared with a brute-force search too.
- That `unprotected` lines are in order, and that there are no others. They're compared with a plain record of random loads and uploads.
- That valid requests are accepted and take effect, and that sending the same plan, model or contacts again cancels a proposal.
- Reading requests and documents, including one that's cut off or has a line break in the middle of a line, and that the plan and the contacts that are saved are those that were sent.
- How times and commands are written, the rest of each reply (including SHOW's list of commands), and sending it.
- That a LOAD which leaves out uploaded commands names the first, and gets its other refusals before that one.
- The order of ASSIGN's refusals, and that the reports name the new planner.
- Signing in, who counts as an operator, that the people whom the server knows are those in `TOKENS`, who may discard a plan, and that no token is sent back or logged.
- That data from earlier versions still opens, and that a proposal in it can't be reviewed or approved if its report lacks a stranded observation. The proofs about losses don't cover such a proposal, and one that was approved already can still be exported.
- Races, crashes and full disks, in simulation, and the largest documents, on the built server.

## Where things are
In src/, craft.stet follows a timetable, bridge.stet and switch.stet search for a switch, detour.stet searches for a detour, and splice.stet builds the combined list. timeline.stet sums up any run of steps, which lane.stet does for an instrument and flow.stet for the recorder. recorder.stet has the rule for playback, losses.stet finds what a list loses, and stranding.stet counts stranded observations for MOMENTS. proposal.stet has the rules for signing, unprotected.stet remembers the protections that LOAD took, state.stet has the saved data, state_rules.stet has the rules for changing it, changes.stet has the claims about every request that writes, and talk.stet handles a connection. NOTES.md has the rules that must always hold.
