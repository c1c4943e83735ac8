# Reviews

## 2027-01-09, at bb45a22
**No bug found.** The gaps below are for the owner to decide.

### What I tried, on the built server
- 7,500 random small satellites, against a brute-force search written apart from the project's own. All three listings, and 67,000 PROPOSEs at listed and unlisted seconds, agreed with it on what's possible, the number of bridges, the slots, the other commands and every loss.
- Odd times, numbers, comments, line endings and waiver reasons. Lines and documents at their limits and one over, requests cut off, strangers, and RUNNING and PLAN sent back as plans.
- A release on the real clock, with a kill during the contact, a late EXPORT and a repeated UPLOADED. 300 races of APPROVE, ASSIGN, EXPORT and SUBMIT, and 15 kills while proposing.
- Data files cut short, damaged, missing or behind a link, and a second server on the same folder. Each time it kept the upload's record or refused to start.
- Eight slow MOMENTS at once (up to 14 s), which held up nobody else. With 600,000 past commands and 20 proposals, no request took 2 s, and a restart took 6 s. Long histories were saved by a copy that takes longer documents, and then opened by the real build.

### Gaps that could hurt a user, worst first
README.md or NOTES.md names each of these, or the rule behind it. Times are on 2099-03-01, and the example's files are loaded unless a model is given.

1. **Trimming the history forgets a warm-up that's still going on.** Take `command a cool off cold` and `command a scan cold cold warm-up 86400 lasts 1 records 1`, with `cool` an hour ago. A plan that scans an hour from now is blocked: `a isn't ready in time`. Trim as README.md advises, by a LOAD with `instrument a cold` and no past commands, and a plan with that scan is possible, 22 hours too soon. An instrument counts as warmed up in its first state, and the advice doesn't say to keep recent commands. Should it, or should LOAD warn?
2. **An operator can write a list and sign it, and no report shows that.** rita sends `ASSIGN storm rita`, `SUBMIT storm` with her own commands, and `ASSIGN storm pat`. Nothing tells pat that his plan has changed. He proposes it, rita waives and reviews it, and abe approves. SHOW has `plan storm pat` and `reviewer rita`. This is the second open question in NOTES.md, but it works on someone else's plan too. Should a plan's last writer be barred, or shown?
3. **A protected observation can stay on the recorder with no loss shown.** Change the playback to `frees 30`, add `16:05:00 radio playback` to the running timetable, and add `protect storm-3` to the plan. The detour from 10:10:01 until 12:10:01 makes storm-3, and the playback runs out before all of it is down. SHOW lists only `dropped … disk-1030`, and REVIEW needs no waiver. It isn't `stranded`, since the plan has no playback of its own, but a detour's plan will often rely on the routine's. Should a protected observation that's never played back always get a line?
4. **With a long history, other proposals can stop an approved list from being exported.** Each proposal takes about 150 MB at 600,000 past commands, and 20 took 3.1 GB. With 300,000 and `STET_MEMORY=1G`, pat's sixth proposal was the last to be accepted. EXPORT and UPLOADED of the approved one then closed the connection with no reply, and only the log said that memory was short. Nothing was lost, and UPLOADED worked after another proposal was canceled. README.md says only "more with a long running timetable". Should it give a figure, or PROPOSE keep room?
5. **A proposal made before an upload is recorded shows a list that may be wrong.** With proposal 1 `uplinking` (the switch at 10:20:01, uploaded in an earlier contact), pia's switch at 11:30:01 shows `running … calibration`, which proposal 1 drops. It can be reviewed, with no warning. APPROVE answers `ERR conflict` and UPLOADED cancels it, so the cost is wasted work.

The two gaps in LOAD that the owner has settled behave as NOTES.md says, and so does the limit on a detour's way out.

Also noticed: each WAIVE saves its whole proposal again. On the largest documents, 400 scripted waivers grew the data folder from 13 MB to 2.5 GB, and 4,000 grew it to 22 GB. In the smaller run, it was back to 8 MB within a minute of the last one.

## 2027-01-09, at 40e3e0a
**No bug found.** This looks where the review above didn't, and its gaps are still open.

### What I tried, on the built server
- 48 random working sessions on the real clock, with five people and a contact every 3 s. They had 16,000 proposals, 563 uploads that built on each other, 280 LOADs and 406 restarts. The refusals, stages, lists, losses and `unprotected` lines all agreed with a separate model of the console.
- Data written by four earlier builds (da80b18, 218c351, dd2d43a and 411bf1a), after a kill and after a clean stop. It read back the same, and its plans counted toward the quota. Each earlier build then refused to start on the newer data.
- A model made to slow the search for bridges, whose listing took 11 s. A LOAD and a DISCARD during such a listing didn't change its answer. With 40 of them running, STATUS took 3 s.
- Writes that really fail, under a limit on file size. EXPORT held nothing, and worked once the limit was lifted. A stop during 2,500 pipelined PROPOSEs lost no reply.
- The timeouts in real time, half-closed connections, 2,000 strangers holding connections, a byte order mark, and plans named `END`, `OK` or `UNTIL`.

I didn't try setting the real clock back.

### Gaps that could hurt a user, worst first
Each follows from a rule in README.md or NOTES.md. Times are on 2099-03-01, and the example's files are loaded. "The late playback" is `16:05:00 radio playback`, added to the running timetable.

1. **A LOAD can undo a recorded upload, with no warning.** With a first contact that's seconds away, approve and export the switch at 11:30:01. Once the contact has begun, rita sends the example's LOAD with `slots 14`, and is told to `send UPLOADED or CANCEL first`. She sends `UPLOADED 1` and the same LOAD again, which answers just `OK`. RUNNING has now lost the uploaded commands, including `11:35:00 sounder power_off`. A plan with `08:00:00 sounder power_on` and `17:00:00 sounder calibrate c2`, switched at 16:10:01, is then exported with no bridge for the sounder, which is really off. LOAD states what's on board, so the mistake is rita's, but the refusal leads her to it. Should LOAD say when it drops uploaded commands?
2. **A playback counts for an observation that's still being made.** With the late playback, submit a plan of just `11:30:01 radio playback`, and switch at 11:30:01. The protected calibration runs from 11:30:00 to 11:35:00, and the list has no playback after its first second. SHOW doesn't list it as stranded, and REVIEW and APPROVE need no waiver, since space is taken as a command is issued. Should a playback count only for observations that have ended?
3. **A list that was approved before stranded observations were listed can still be exported.** On the build at 218c351, with the late playback, review and approve the switch at 11:30:01. Open that data with today's build. `EXPORT` gives the list, which strands the protected calibration, with no `stranded` line and no waiver. Only REVIEW and APPROVE look for that. It matters only if such a list is waiting at an upgrade. Should EXPORT refuse it too?
4. **A Unicode line separator after a comment hides a protection.** End the plan with `# keep this one`, U+2028 and `protect storm-1`, which some editors show as two lines. SUBMIT answers `OK`, and the switch at 11:30:01 misses storm-1 with no waiver. U+2029, U+0085, a vertical tab and a form feed hide the line too. Should they be refused, as a lone CR is?
5. **Upload reports stay in memory for good.** Each upload of 10,000 commands with the longest names, dropping as many, added about 3.6 MB. After 60, the server took about 250 MB, even after a restart and a LOAD of the small example. No request removes a report, and README.md gives no figure. Should it, or should old reports stay on disk?
