# Reviews

## 2027-01-09, at 57516ea
Two bugs were found. Neither loses a saved change.

### What was tried
All of it ran the built server against the sample client. These went as they should:
- Nearly five minutes of random changes and suspensions, with kills and restarts, while four docks kept changing sorts. About a million answers were checked against a diary. The passes included 0 and 2^64 - 1, the times included 0, 2^31 and 2^32 - 1, and the inputs were on both sides of a datagram's limits.
- Ten million scattered passes, one pass too many, and 50,000 suspensions that fell due while the server was stopped.
- A full 64 MB server with a tenth of its passes suspended, and another with all of them, through a restart and their endings.
- Odd `until` lines, a second address, and a data folder that was cut short, had a bit flipped, was reached through a link, or was replaced while in use.

### Bugs
1. **The sample dock can't update over a link whose round trip is over a second.**
   - *Input:* set `1001 valid`, `1002 valid` and `1003 blocked`, update dock 7 with 8,192 bytes, and set `1002 blocked`. Update again through a UDP relay that holds each datagram for 0.75 seconds each way, and loses none.
   - *Right:* revision 4, with 1002 blocked. SPEC.md says that docks have slow links, no document limits the delay, and `update` has no setting for it.
   - *Seen:* after 85 seconds it said `the server didn't answer` and exited with 1. `lookup` still says `1002 valid`. `--sections` and the office's `set` fail in the same way. A new dock's update worked with round trips of 0.5 and 0.9 seconds, and in one run at 1.2. It failed at 1.1, 1.5, 2, 2.5 and 3.3.
2. **A long list that fits is refused partway with FULL.**
   - *Input:* start on an empty folder with `STET_MEMORY=268435456`. Give one `set` the passes `mix(1)` to `mix(3000000)`, with PROTOCOL.md's `mix`, and every 20th blocked.
   - *Right:* `revision 3000000`. PROTOCOL.md gives FULL for a server with no room, and NOTES.md for one that couldn't then build an edition. This one can do both, and TRY_LATER is the reply for one that can't answer just now.
   - *Seen:* `the server replied 0x83` and exit code 1, after 2,387,584 passes in one run and 2,716,672 in another. Sending the rest 12 seconds later, once or twice, got them all in, and the same server built their edition and served it. With 900 MB, ten million were refused at 8,793,472, 9,164,544 and 9,537,536 before they all went in. `set` doesn't say how far it got, so docks are served part of a list, which may call a missing blocked pass valid. The passes 1 to 3,000,000 went in with no refusal.

### For the owner to decide
Each of these was seen, and is allowed or named by the documents.
- **A suspension unblocks a stolen pass.** `7 blocked` and then `7 blocked until T` makes 7 valid at T, with no warning. NOTES.md asks about this.
- **A clerk's retry can undo another's block.** One clerk's `8 valid` was saved, but its reply was lost. Another's `8 blocked` was then confirmed. The first asked again, as PROTOCOL.md says to, and 8 ended up valid. Both were told that they'd succeeded.
- **A restored server can overtake a dock by itself.** A backup had 7 and 8 suspended, and the office later blocked 7 for good. After a restore at the usual address, the two endings passed the dock's revision, so it wasn't told AHEAD, and took 7 as valid. README.md's steps for a restore avoid this, but nothing enforces them.
- **Do the ten seconds after a start include loading the list?** With ten million scattered passes, loading took 9 to 10 seconds. 500,000 overdue suspensions had ended 12.7 seconds after the launch, which was 2.7 after the server began to listen.
- **Mass endings hold up the office.** Three million took 8 seconds here, and a `set` that blocked one pass waited for nearly 6. NOTES.md asks about this.
- **A list that keeps changing fast can shut out a dock with a whole list.** With 10,000 passes and about 900 changes a second, one with 8,192 bytes, which is more than is advised, waited for a minute and gave up with `the server didn't answer`. One in sections updated at once.
- **A pass that was never issued may be called valid,** as NOTES.md says. In a list with no blocked passes, they all are.

## 2027-01-09, at 3a8e86b
A second look at the same code, in other places. Four more bugs were found, and none loses a saved change. The two above weren't tried again, though the early FULL also turned up once, with 600,000 passes and 64 MB.

### What was tried
All of it ran the built server against the sample client or its functions. These went as they should:
- Full servers with 32, 64 and 256 MB, in which half and then all of the passes were blocked and unblocked, and a restart.
- A link that lost a fifth of its datagrams, and repeated and reordered others, with `set` and both sorts of dock.
- Writes that the disk refused for a while, and a second server on the same folder.
- 90,000 signed requests with odd bodies, and unsigned datagrams of 0 to 65,507 bytes.
- IPv6, secrets that were long or had spaces or accents, and input with CRLF, tabs or leading zeros.

Listening on every interface wasn't tried.

### Bugs
`mix` is PROTOCOL.md's. A *single change* is a SET with one change in it. The server in bugs 1 and 2 got these from a script that blocks the valid pass `mix(1)`, unblocks it, and does the same for `mix(3)`, `mix(5)` and so on.

1. **After enough single changes, a server with little memory stops building editions, and then no dock can update. A restart doesn't help.**
   - *Input:* start on an empty folder with `STET_MEMORY=50331648`, which is 48 MB. Set `mix(0)` to `mix(449999)`, with every 20th blocked, and update a dock of each sort with 1,000,000 bytes. Send 400,000 single changes, and after each 25,000, wait six seconds and update the whole dock. Then block `mix(1)`, and update both.
   - *Right:* both reach revision 850,001, with that pass blocked. The list never grew, and the server refused nothing. NOTES.md says that passes are refused before it lacks the memory to build an edition, and that issued ones can still be blocked then.
   - *Seen, in both runs:* from about 275,000 changes on, the log kept saying `can't publish an edition: "the work ran out of memory"`. The last `set` printed `revision 850001` as usual, but each `update` gave up after a minute with `the server didn't answer`, and both docks went on calling the pass valid. It was the same after a restart, even with 96 MB. With 128 MB it recovered.
   - *Other sizes:* 64 MB, with 600,000 passes and 110,000 of them suspended, was stuck after 425,000 changes. With 60,000 suspended, it was still fine after 600,000. With 32 MB and 300,000 passes, builds failed too, and blocking an issued pass once got FULL.
2. **Docks in sections that update together all fail, and shut out the office.**
   - *Input:* set `mix(0)` to `mix(999999)`, with every 20th blocked, and no memory limit. Send 120,000 single changes, and after each 60th, bring another dock up to date, so that 2,000 have different revisions. Block one pass. Start all their updates at once, as on the hour, with 1,000,000 bytes each. Two seconds later, `set` one block.
   - *Right:* they finish within seconds, and the block is saved. Each dock lacks only a few exceptions, and NOTES.md puts no limit on the number of docks. With whole lists, the same 2,000 took 7 seconds. In sections, but after just 2,000 single changes, they took 2.5.
   - *Seen:* after about a minute all 2,000 had given up with `the server didn't answer`, and so had `set`. With 1,000 docks, 666 gave up, and `set` took 75 seconds. With 500, they all finished, and it took 16. Spread over a minute, the 2,000 finished in 83 seconds.
3. **A clerk's block waits for as long as a nearer clerk keeps busy.**
   - *Input:* beside the server, run `set` with one new pass ten times a second, for 150 seconds. Meanwhile give another `set` the line `7 blocked`, through a relay that holds each datagram for 0.1 seconds each way and loses none.
   - *Right:* it's saved within seconds. The server is nearly idle, and the two clerks touch different passes.
   - *Seen:* it sent 745 datagrams, printed nothing, and got through only when the other stopped, after 150 seconds. Likewise, with a round trip of 0.05 seconds, one block waited out all 25 seconds of another clerk's ten million passes.
4. **Two updates of one dock's file that overlap can move it back, or end in a traceback.**
   - *Input:* with 200,000 passes and 9 valid, start an empty dock's `update` through a relay with a round trip of 0.4 seconds. Three seconds later, block 9, and run a second `update` of the same file with no relay.
   - *Right:* 9 stays blocked, or one of the runs is refused. Rule 7 speaks only of one update, but a dock that has learned of a block shouldn't forget it.
   - *Seen:* after the second run, `lookup` said `9 blocked`. Then the first ended, and it said `9 valid`. Both exited with 0, and the first printed its lower revision. When two runs with `--sections` began together, one ended in a `FileNotFoundError` traceback in 39 of 40 tries, though the list was left right.

### For the owner to decide
- **Input that's cut short can end a suspension at once.** If `51 blocked until 1800000000` is cut to `51 blocked until 18000`, with no newline, `set` takes it, and 51 is valid within seconds. The ticket allows a time that has passed, so nothing warns of it.
- **`update` replaces a symbolic link with a plain file.** The file that it pointed to keeps the old list, so whatever reads that one goes on calling a blocked pass valid.
- **A missing file gives a traceback.** That's so for `lookup` on a dock that has no list yet, and for `update` into a folder that isn't there. Both exit with 1.
