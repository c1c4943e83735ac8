# Satellite Timetable Splice
A weather satellite follows a stored list of timed commands. When a storm develops, its operators want extra pictures, but a new list can't take over at just any moment, because an instrument may be off, cold or busy.

This program is a TCP console that finds the moments when it can. A planner submits a replacement timetable, called a *plan*. The server finds where the plan can take over after the next ground contact, and adds *bridging* commands to put each instrument in the right state. After one operator has reviewed the result and another has approved it, the server releases the combined list and names the observations that are lost.

## Writing a timetable
Each line of a timetable has a time, an instrument and a command. A command that records is followed by the name of its observation. This is the running timetable in example/mission.txt:

    2099-03-01T08:00:00Z imager power_on
    2099-03-01T09:30:00Z imager full_disk disk-0930
    2099-03-01T10:05:00Z radio playback
    2099-03-01T10:20:00Z sounder power_on
    2099-03-01T10:30:00Z imager full_disk disk-1030
    2099-03-01T11:30:00Z sounder calibrate calibration
    2099-03-01T12:30:00Z imager full_disk disk-1230
    protect calibration

The last line means that the calibration can't be lost unless an operator waives it. The same file has the ground contacts and a *model* of the satellite, which says what each command needs and does:

    instrument sounder off
    command sounder power_on  off on  bridge
    command sounder calibrate on  on  warm-up 600 lasts 300 records 5

So the sounder is off at first, and the server may turn it on as a bridge. A calibration needs it to have been on for 600 seconds, keeps it busy for 300, and takes 5 units of the recorder. The plan in example/storm.txt is another timetable, with three close-ups of a storm.

## Switching to a plan
Run `stet build`, and then enter these blocks in one bash shell. The first starts a server with no data. rita and abe are operators, and pat is a planner.

```bash
export TOKENS=pat:pat-example-token,rita:rita-example-token,abe:abe-example-token
tmp/main --listen 127.0.0.1:7000 --operator rita --operator abe --data "$(mktemp -d)" &> tmp/log &
sleep 1

# Signs in, sends what's on standard input, and prints the replies.
as() (
  exec 3<> /dev/tcp/127.0.0.1/7000
  { echo "LOGIN $1-example-token"; cat; echo QUIT; } >&3
  sed '1d;$d' <&3
)
```

rita loads the contacts and the mission. pat submits the plan, and asks when it could take over.

```bash
as rita < example/mission.txt
as pat < example/storm.txt
as pat <<< 'MOMENTS storm'
```
```text
OK
OK
OK
contact 2099-03-01T10:00:00Z 2099-03-01T10:10:00Z
switch 2099-03-01T10:10:01Z bridging 1 slots 7 lost 2 protected 1
switch 2099-03-01T10:20:01Z bridging 2 slots 9 lost 2 protected 1
blocked 2099-03-01T10:30:01Z imager can't go from standby to zoomed in time
switch 2099-03-01T10:35:01Z bridging 2 slots 9 lost 2 protected 1
switch 2099-03-01T11:00:01Z bridging 2 slots 8 lost 3 protected 1
switch 2099-03-01T11:30:01Z bridging 2 slots 9 lost 2 protected 0
switch 2099-03-01T12:00:01Z bridging 2 slots 8 lost 3 protected 0
switch 2099-03-01T12:10:01Z bridging 1 slots 6 lost 3 protected 0
possible 7
OK
```

Each moment shows how many bridges and onboard command slots it needs, how many observations it loses, and how many of those are protected. pat proposes one, and rita looks at its combined list.

```bash
as pat <<< 'PROPOSE storm 2099-03-01T10:20:01Z'
as rita <<< 'SHOW 1'
```
```text
proposal 1
OK
proposal 1 proposed
plan storm pat
contact 2099-03-01T10:00:00Z 2099-03-01T10:10:00Z
switch 2099-03-01T10:20:01Z
slots 9 of 12
running 2099-03-01T10:05:00Z radio playback
running 2099-03-01T10:20:00Z sounder power_on
bridge 2099-03-01T10:20:01Z imager zoom_in
bridge 2099-03-01T10:20:01Z sounder power_off
replacement 2099-03-01T10:35:00Z imager close_up storm-1
replacement 2099-03-01T11:00:00Z imager close_up storm-2
replacement 2099-03-01T12:00:00Z imager close_up storm-3
replacement 2099-03-01T12:10:00Z imager zoom_out
replacement 2099-03-01T12:30:00Z imager full_disk disk-1230
dropped 2099-03-01T10:30:00Z imager full_disk disk-1030
dropped 2099-03-01T11:30:00Z sounder calibrate calibration protected
OK
```

This switch drops the protected calibration, so rita has to waive that before she reviews it. abe then approves it, and exports the list for the ground station.

```bash
as rita <<< 'WAIVE 1 calibration it can wait a day'
as rita <<< 'REVIEW 1'
as abe <<< 'APPROVE 1'
as abe <<< 'EXPORT 1'
```
```text
OK
OK
OK
contact 2099-03-01T10:00:00Z 2099-03-01T10:10:00Z
command 2099-03-01T10:05:00Z radio playback
command 2099-03-01T10:20:00Z sounder power_on
command 2099-03-01T10:20:01Z imager zoom_in
command 2099-03-01T10:20:01Z sounder power_off
command 2099-03-01T10:35:00Z imager close_up storm-1
command 2099-03-01T11:00:00Z imager close_up storm-2
command 2099-03-01T12:00:00Z imager close_up storm-3
command 2099-03-01T12:10:00Z imager zoom_out
command 2099-03-01T12:30:00Z imager full_disk disk-1230
dropped 2099-03-01T10:30:00Z imager full_disk disk-1030
dropped 2099-03-01T11:30:00Z sounder calibrate calibration protected
waiver calibration rita it can wait a day
reviewer rita
approver abe
OK
```

Once the list has gone up, an operator sends `UPLOADED 1`, which makes it the running timetable. The example's contact is in 2099, so that would be refused here.

That switch turns the sounder off for good. A *detour* borrows only the instruments that the plan uses for a while, and then hands them back. To try one and then stop the server, enter:

```bash
as rita <<< 'CANCEL 1'
as pat <<< 'PROPOSE storm 2099-03-01T10:10:01Z UNTIL 2099-03-01T11:00:01Z'
as rita <<< 'SHOW 2'
kill $!
```
```text
canceled 1
OK
proposal 2
OK
proposal 2 proposed
plan storm pat
contact 2099-03-01T10:00:00Z 2099-03-01T10:10:00Z
switch 2099-03-01T10:10:01Z
return 2099-03-01T11:00:01Z
slots 8 of 12
running 2099-03-01T10:05:00Z radio playback
bridge 2099-03-01T10:10:01Z imager zoom_in
running 2099-03-01T10:20:00Z sounder power_on
replacement 2099-03-01T10:35:00Z imager close_up storm-1
replacement 2099-03-01T11:00:00Z imager close_up storm-2
bridge 2099-03-01T11:01:00Z imager zoom_out
running 2099-03-01T11:30:00Z sounder calibrate calibration
running 2099-03-01T12:30:00Z imager full_disk disk-1230
dropped 2099-03-01T10:30:00Z imager full_disk disk-1030
missed 2099-03-01T12:00:00Z imager close_up storm-3
OK
```

For real use, give `--data` a lasting folder, and give each person one random token. The connection isn't encrypted, so keep it on loopback or in a tunnel.

## What's proved, and what's only tested
**These are proved** of every combined list:
- Until the contact has ended, it's exactly the running timetable.
- A switch has the running commands before it and the plan's from then on. A detour has the plan's commands in its span, and every running command except those in the span for a borrowed instrument. Neither has anything else but bridges.
- Every observation in either timetable is in the list, or is reported as dropped or missed. Every stranded one is reported too, and nothing else is.
- An observation that either timetable protects stays protected, or its loss is marked as protected. A protected observation that the list adds to the running timetable's is played back, or is reported as a loss.

**These are proved** of requests and replies:
- A proposal is made from the saved plan and mission, for the next contact. It has a new number, no signatures and a size within the 56 MiB limit. It can't outlast a change to what it was made from.
- A list is exported only after each protected loss has been waived, one person has reviewed it and another has approved it. Each signature is its sender's, and no signer is its planner, its proposer or its plan's author.
- Only a plan's planner can write or propose it, and nobody has more than 20 plans. Only ASSIGN changes a planner, and it changes no list or signature. Only an operator can load, set contacts, sign, or send CANCEL or UPLOADED.
- At most one proposal is approved. A held list stays as it is until UPLOADED or CANCEL names it, unless it was never exported and the clock is set back to before its contact.
- UPLOADED makes exactly the approved list the running timetable, and keeps its losses for good. The next LOAD that's accepted keeps every command still to come, unless it says ANYWAY. No other request changes the running timetable.
- LOAD names each protection that it takes from an observation still to come. The server remembers it until it's protected again, and a new proposal lists it if it hasn't ended.
- SHOW and EXPORT name every loss and every such protection. EXPORT has each of the list's commands from the start of the contact.

**The search for bridges isn't proved, so its answer is checked on every call.** Each command has to have its state, its waits and its recorder space, each instrument has to end in the right state, and the list has to fit the slots. Each bridge has to be one that the model allows, no earlier than the switch, and in a detour for a borrowed instrument. If a check failed, so would the request, and the proofs above rely on that. The check of states, waits and space is itself proved to pass exactly the safe timetables.

**These are only tested:**
- The search misses no moment, uses the fewest bridges, gives the right reason when it's blocked, and counts correctly in MOMENTS. A detour's way back waits for its return. The tests compare these with a brute-force search on random small satellites.
- Valid requests are accepted and take effect, and refusals come in the right order. Most of the proofs say only what can't happen.
- Requests, documents and times are read and written correctly, and a saved plan reads back the same. The rest of each reply is right, and its lines are in order.
- People are signed in with the right roles, only the right people can discard a plan, and no token is sent back or logged.
- A person's plans are counted correctly, and so is a list's size.
- Data from earlier versions opens. The proofs don't cover such data, and they assume that the store library works.
- The server copes with races, crashes, full disks and the largest documents.

To check it all, run `stet prove --thorough` and then `stet test --thorough --scripts`.

## Reference
### Requests
A connection begins with `LOGIN token`. A request is one line, and those marked `…` are followed by a document and then `END`. A reply is any number of lines and then `OK`, or else one line of `ERR code message`. A change is on disk before its `OK`. After `ERR uncertain` or no reply, look before you send it again.

| Who | Request | What it does |
|-|-|-|
| Operator | `CONTACTS …` | Sets the ground contacts, as lines of `START END` |
| Operator | `LOAD …` | Sets the model and the running timetable |
| Operator | `LOAD ANYWAY …` | Does the same, even if it erases uploaded commands |
| Anyone | `SUBMIT plan …` | Adds a plan, or replaces one's own |
| Anyone | `MOMENTS plan` | Lists the moments for a switch, and why others are blocked |
| Anyone | `MOMENTS plan UNTIL BACK` | Lists the starts for a detour with that return |
| Anyone | `MOMENTS plan FROM TIME` | Lists the returns for a detour with that start |
| Its planner | `PROPOSE plan TIME` | Makes a numbered proposal for a switch |
| Its planner | `PROPOSE plan TIME UNTIL BACK` | Makes one for a detour |
| Anyone | `SHOW n` | Shows its combined list, losses and signatures |
| Operator | `WAIVE n observation reason` | Accepts the loss of a protected observation |
| Operator | `REVIEW n`, `APPROVE n` | Signs it |
| Anyone | `EXPORT n` | Gives the approved list and its losses, and holds the list |
| Operator | `UPLOADED n` | Makes it the running timetable, once its contact has begun |
| Operator | `CANCEL n` | Drops a proposal, or records that it never went up |
| Its planner or an operator | `DISCARD plan` | Removes a plan |
| Its planner or an operator | `ASSIGN plan person` | Makes that person the plan's planner |
| Anyone | `STATUS`, `RUNNING`, `PLAN plan` | Shows the plans, the running timetable or one plan |
| Anyone | `HELP`, `QUIT` | Lists the requests, or closes the connection |

### Documents
`LOAD` takes all of these lines, and `SUBMIT` takes the last two kinds. Times are RFC 3339 in whole seconds, lengths are in seconds, and `#` starts a comment.

| Line | Meaning |
|-|-|
| `slots N` | How many commands the satellite can hold |
| `recorder N`, `recorder N used N` | The recorder's size, and what it holds at first |
| `instrument NAME STATE` | An instrument and its first state, in which it counts as free and warmed up |
| `command INSTRUMENT NAME FROM TO` | A command, the states before and after it, and any of the options below |
| `TIME INSTRUMENT COMMAND` | A timed command, followed by its observation's name if it records |
| `protect NAME` | Protects the observations of that name |

| Option | Meaning |
|-|-|
| `warm-up N` | The instrument has to have been in FROM for this long, since the end of the command that put it there |
| `lasts N` | The instrument takes no other command for this long. It's 1 by default, and required with `records` |
| `records N`, `frees N` | Takes or frees recorder space as the command is issued. Put `frees` on the command that ends a long playback |
| `bridge` | The server may add this command by itself. It can't record or free |

### Losses
An observation is `dropped` if it's the running timetable's and won't be made, and `missed` if it's the plan's. It's `stranded` if the list makes it and never plays it back, though one of the timetables would do both by itself. A protected one that's never played back is also stranded if the running timetable doesn't make it. Stranding blocks no switch, but a protected loss of any kind needs a waiver.

The recorder plays back its oldest space first, beginning with what it held at first, and a plan by itself starts with an empty recorder. An observation is played back if it takes no space, or if all of its space is freed and there's a command with `frees` above 0 at or after its end.

A `LOAD` needs no waiver, since it states what's on board. It answers `no-longer-protected` for each protected observation still to come that it leaves out or unprotects. Until that observation ends or is protected again, each new proposal has an `unprotected` line that names it and the operator. Those lines need no waiver, and MOMENTS doesn't count them.

### Edits, holds and uploads
An edit to a plan or a new PROPOSE cancels its proposal, and `LOAD` or `CONTACTS` cancels them all. But an approved list is *held* from its first `EXPORT`, or from the start of its contact if that's sooner. An edit that would cancel it gets `ERR uplinking`, until an operator sends `UPLOADED` or `CANCEL`.

From `UPLOADED` until a `LOAD` is accepted, a `LOAD` has to keep every running command that's later than the server's clock, with the same time, instrument, command and name. Otherwise it answers `ERR conflict` and names the first one missing. To write one that passes, start from the lines of `RUNNING`. `LOAD ANYWAY` skips this check, and no other.

### Handing a plan over
After `ASSIGN storm pia`, the plan is pia's, and counts toward her 20. The person is any name in `TOKENS`, written exactly. Assigning isn't an edit, so the proposal keeps its number, list and signatures. A plan can't be handed over while its list is held, or to someone who has signed its proposal.

WAIVE, REVIEW and APPROVE answer `ERR denied` to the plan's *planner*, the *proposer* who sent the PROPOSE, and the *author* who last submitted the plan. Until a plan is assigned, those are the same person.

### Detours
A detour's span runs from TIME up to, but not including, BACK. It borrows each instrument for which the plan has a command in the span, and only those are bridged. The way out has to suit only the plan's commands in the span. The way back starts no earlier than BACK, and has to suit the running commands from then on. If it can't, the reason for `blocked` begins with `return: `. The plan's observations outside the span count as missed, unless the list makes them anyway.

## Limits
### What the server doesn't catch
These can stay on the recorder with no loss shown:
- An observation that neither timetable plays back by itself, unless it's protected and the running timetable doesn't make it.
- The rest of an observation whose space was freed while it was being made, since any later playback counts for it.
- What the recorder held at first, which has no name.

Nobody is told if a `LOAD` unprotects an observation that's already on the recorder, or removes a protected one's playback. After an upload, only the first accepted `LOAD` is checked, so an old document that's sent second gets through. That check doesn't cover the model, the first states or any command that has been issued, and it knows nothing of a list that went on board but was canceled.

A detour never takes a longer way out so that it can return. A slow way out can leave too little warm-up for a later running command, and the detour is then blocked.

### Sizes, memory and disk
A document can have 10,000 lines of 512 bytes. A model can have 10,000 slots, 32 instruments and 500 commands, and each person can have 20 plans. If the model and the uploaded commands still to come don't fit in one document, only `LOAD ANYWAY` is accepted until enough have passed. MOMENTS takes about a second on the largest documents, or ten or more if one instrument has hundreds of competing bridges.

Each upload adds its commands to the running timetable, which holds 56 MiB, counting a proposal's `unprotected` lines. That's about 230,000 commands with the longest names, or 600,000 with short ones. `PROPOSE` then answers `ERR history`, until an operator trims the past commands with a `LOAD` whose `instrument` and `recorder` lines say what they left. **When you trim, keep an instrument's last change of state until its warm-up is over,** or the server will take it to be warm already.

The largest plan and its proposal take about 10 MB of memory, but with 600,000 past commands each proposal takes about 150 MB. Each upload's report stays in memory for good, and the largest take about 3.6 MB each. When memory is short, a request's connection closes with no reply, even for EXPORT or UPLOADED. Canceling another proposal makes room.

Each waiver saves its whole proposal again. So many quick waivers on the largest documents take gigabytes of disk for about a minute. In one trial, 400 took 2.5 GB.

### Upgrading
Data from earlier versions opens, but a report in it may lack a stranded observation. REVIEW and APPROVE refuse such a proposal with `ERR stage`, but one that's approved already can still be exported. **So when you upgrade, cancel any list that an earlier version approved and that hasn't gone up, and propose it again.**

## Where things are
NOTES.md has the rules that must always hold, and the finer points that aren't given here.

| Files in src/ | What they do |
|-|-|
| talk, protocol, queries, reports | Read requests and write replies |
| changes, state, state_rules | Change the saved data, and make the claims about every change |
| mission, proposal, unprotected | Compare loaded missions, sign proposals and remember lost protections |
| model, timetable, craft | Describe the satellite, and follow a timetable |
| changeover, switch, detour, bridge, moments | Search for switches and detours |
| timeline, lane, flow | Sum up any run of steps, for an instrument or the recorder |
| splice, losses, recorder, stranding | Build the combined list, and find or count its losses |
| scenes/ | Test the whole server in simulation, with a file for each subject |

The scripts in test/ run the built server on the largest documents and on old data.
