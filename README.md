# A pass list in layers
This UDP server tells bike docks which riders' passes are valid and which are blocked. The pass office sends it each change. A dock has little memory and a slow link, so it downloads a compact copy of the list now and then, and answers offline from that.

These words are used throughout:
- The list's **revision** is a number that goes up with each change.
- A **cascade** is the compact form of the list. It's a stack of Bloom filters, which are bit tables that sometimes match wrongly, and each layer lists the last one's mistakes until none remain. Ten million passes, with one in 20 blocked, come to 650 KB.
- An **edition** is the cascade that the server built at one revision, and has that revision as its number.
- An edition's **exceptions** are the passes for which its answer has since become wrong. A dock keeps them beside the edition, and fetches just 8 bytes for each that comes or goes. When there are too many, the server builds a new edition.

client/passlist.py is a sample office and dock, for Python 3.10 or later. It works over any link whose round trip is up to five seconds, and gives up on a server that's silent for about a minute. PROTOCOL.md has what you need to write your own, and NOTES.md has the rules that the server follows.

## Running it
Run these commands in one shell, at the top of the project. The first ones build the server, make a secret, and start the server with its list in the folder `data`.

    stet build
    export PASS_SECRET=$(python3 -c 'import secrets; print(secrets.token_hex(32))')
    tmp/main --listen 127.0.0.1:7000 --data data &

The office and each dock have a key that's derived from the secret and a number. The office's number is 0, and this dock's is 7.

    office_key=$(client/passlist.py key 0)
    dock_key=$(client/passlist.py key 7)

The office issues three passes, and the dock, which has 4,096 bytes of memory, fetches them into a file. It waits up to five seconds for the first edition.

    printf '1001 valid\n1002 valid\n1003 blocked\n' | PASS_KEY=$office_key client/passlist.py set 127.0.0.1:7000
    PASS_KEY=$dock_key client/passlist.py update 127.0.0.1:7000 7 4096 tmp/dock.list

Now the office blocks a pass. The dock fetches one exception, and prints `edition 3, revision 4, fetched 8 bytes`. Then `lookup`, which uses no network, says that 1001 is valid and the other two are blocked.

    echo '1002 blocked' | PASS_KEY=$office_key client/passlist.py set 127.0.0.1:7000
    PASS_KEY=$dock_key client/passlist.py update 127.0.0.1:7000 7 4096 tmp/dock.list
    client/passlist.py lookup tmp/dock.list 1001 1002 1003

A pass can also be suspended until a time, in seconds since 1970 UTC. This one is blocked at once, and the server makes it valid in a day, within ten seconds of that time. Docks learn of both in their next updates.

    echo "1001 blocked until $(($(date +%s) + 86400))" | PASS_KEY=$office_key client/passlist.py set 127.0.0.1:7000

Any later line for that pass replaces its suspension. So `1001 valid` ends it early, another time moves it, and `1001 blocked` blocks the pass with no end. Only `valid` lifts such a block, so a suspension of that pass changes nothing.

With `--sections`, the dock keeps its list in 16 **sections**, and renews one at a time, which takes less memory. Each has its own edition and exceptions. An update without that flag makes the list whole again.

    PASS_KEY=$dock_key client/passlist.py update 127.0.0.1:7000 7 4096 tmp/dock.list --sections

This stops the server.

    kill $!

Keep the secret for later runs, or all the keys will change. In those runs, set `DATA_THERE=1` too, so that the server won't start on the wrong folder.

## The server's memory
With ten million passes that were numbered in a row, the server took about 300 MB, and 8 seconds to start. Scattered numbers take more: ten million of those, with half a million suspended, took about 460 MB. Allow 100 bytes more for each dock, and for each further suspension.

The server may use all of its machine's or its container's memory, unless you give it a limit in the environment variable `STET_MEMORY`. For 48 MB, put `STET_MEMORY=48M` before `tmp/main`. With that limit it took from 620,000 to 675,000 passes, and it gives up an edition after about 49,000 changes. Docks that have that edition then fetch a fresh cascade, so a small server costs them more traffic.

## Limits
- A clerk at the office waits, silently, for as long as another clerk's changes come more often than its own round trip. That's because each request has to name the list's present revision.
- `set` sends a long input in several requests. If the server replies partway that it's full, `set` prints `the server replied 0x83`. Its earlier requests stay saved, and it doesn't say how far it got.
- Input that's cut short inside a time gives an earlier time, which ends that suspension at once. For example, `51 blocked until 18000` is accepted, and 51 is valid within seconds.
- The promise that a suspension ends within ten seconds is for up to half a million that fall due together. The server ended about 250,000 a second, and the office's requests wait meanwhile.
- `update` replaces a symbolic link with a plain file, and the link's target keeps the old list.
- Only one `update` of a file runs at a time. A second changes nothing, says so and exits with 1, but `lookup` works meanwhile.
- Data folders, docks' files and clients from before there were sections or suspensions still work. But an older server won't open a folder that has either, and a folder gets its sections within seconds of the start. So make a backup before you upgrade.

## Whole, or in sections?
**Sections need about half the memory, and a whole list about half the traffic.** A dock answers from its old list while it fetches a new one, so it needs room for a second whole list, or for just a 17th section. Go by the largest cascade that you ever expect:

- **Whole:** two and a half times the cascade, plus 1 KB.
- **In sections:** 20 times the largest section's cascade, plus 4,000 bytes. The server's log gives each one's size.

These were measured with the sample dock, and one pass in 20 blocked. Sizes are in bytes, and traffic is that of both ways, without the UDP and IP headers or requests that were told to try later.

| | A million passes, whole | In sections | Ten million, whole | In sections |
|-|-:|-:|-:|-:|
| The list, at first | 65,100 | 67,300 | 648,000 | 651,400 |
| Largest cascade, by the last day | 74,500 | 4,900 | 678,400 | 42,800 |
| **Memory advised** for that | **187,000** | **102,000** | **1,697,000** | **860,000** |
| Most memory that was needed | 165,200 | 95,500 | 1,512,800 | 819,200 |
| First download | 81,100 | 90,200 | 801,700 | 812,900 |
| An update with no change | 272 | 960 | 272 | 960 |
| An update with one change | 617 | 1,444 | 617 | 1,444 |
| **A day's update,** on average | **8,700** | **19,900** | **78,500** | **132,000** |
| Its exchanges | 16 | 66 | 127 | 237 |

The million had 120 days, each of which blocked 125 passes, unblocked 50 and issued 250. The ten million had 40, each of which blocked 1,250 and unblocked 500.

Choose a whole list if the dock has the memory, or if the list is short, since sections save nothing until its cascade is over about 4 KB. They also cost the server more: 48 ms against 6 ms for an update that found nothing in its cache, 60,000 single changes after an edition. Other docks then reuse most of that work, so 2,000 in sections, all at different revisions, updated together in about two seconds.

Changing sorts takes room for both lists at once. A dock that lacks it keeps what it has, and can only change by deleting its list and starting empty.

## Restoring a backup
To make a backup, stop the server and copy its data folder. A server that's restored from one has lost the later changes. A dock that has a higher revision than the server is told that it's ahead, and keeps its list. The log names one such dock a minute.

**A dock that's ahead learns of no new blocks,** so finish a restore promptly. **And it's protected only until the server's revision reaches its own.** From then on the server's list wins, even if changes are still missing. The server also ends the backup's suspensions that have fallen due, even those that the office had since replaced, and each raises its revision. So go in this order:

1. Stop the server, and replace its data folder with a copy of the backup.
2. Start it where the office can reach it and the docks can't, such as on another port.
3. Send all the changes since the backup again, in order, with `set`.
4. Raise the revision above any that a dock may have. Sending the changes again may not get there. Other docks may be further ahead than those in the log, so leave a wide margin above the last revision that the office saw, plus one for each suspension that may have ended since.

       PASS_KEY=$office_key client/passlist.py raise 127.0.0.1:7001 1000000

5. Start the server at its usual address. After a large raise, docks wait a few seconds for a new edition, and then fetch its cascade.

If there's no backup, start on an empty folder without DATA_THERE=1, and send the whole list in step 3. A restore needs no new secret, since requests from before a start no longer work.

## What's proved
`stet prove` proves the statements below for every input. The numbers are those of the rules in NOTES.md, and what's said of a list holds for each section too.

The proofs are about what the server decides, if it answers at all. **The code on either side of a decision is only tested.** That code reads what a request asks for, such as its passes and times, and turns the decision into a reply. Which section a pass is in, and all that the sample office and dock do, are only tested too.

### A dock's answers
- **An edition has no mistakes (1).** It gives the right answer for every pass that had been issued at its revision. That one gets built when it's due, and that a dock reads it as the server does, are only tested.
- **With its exceptions, it's right for every pass at their revision (2),** whatever has changed since. A download of changed exceptions turns the dock's old ones into exactly the new ones.
- **A dock is told to switch only to a complete list (3).** It has to show a hash of every byte that it has put together, and is told to switch exactly when that matches what it was offered. It's told that a list needs no download only if that list is intact, and was up to date when the update began or later. That no other list has the same hash relies on SHA-256.
- **A dock isn't moved back (7).** When it asks for an update, it's never offered a lower revision than it said it has. It's told that it's ahead exactly when it names a higher one than the server's. After a restore, a higher revision can still lack changes that the dock had.

### A dock's memory
- **A download fits (4).** It needs no more memory than the dock said was free, and a dock's first 16 sections fit together. It has the size that the dock was told, and its bytes don't change for as long as its edition is kept.
- **A dock that starts empty, with the memory advised above, is never refused for lack of room (10).** It may have to wait for the next edition. This doesn't cover changing between a whole list and sections.
- **A dock is turned away only for a reason.** It's told that it has no room only if neither the newest edition nor the changes to its exceptions would fit. It's told to wait only if a new edition is needed first, or if it has used up its share of the server's work. A section never waits once it has an edition from when the update began or later, but a whole list can go on waiting for as long as the list changes quickly. That an update finishes, how long it takes, the choice between two downloads that both fit, and how long an edition is kept, are only tested.

### The office's changes
- **The office is told that its changes are saved only once they've been made, and the store has reported them on disk (5).** A request that was made for an earlier revision changes nothing. That the store keeps changes through a crash, and when the server says that it's full or busy instead, are only tested.
- **The list changes only for a request that's signed with the office's key, or to end a suspension (6).** That nobody can sign without the key relies on HMAC.
- **A suspension never ends before its time, unless the office ends it (11).** That's by the server's clock, so one that's set too far ahead ends it early. Ending it changes no other pass. That it ends within ten seconds, and raises the revision by exactly one, is only tested.
- **A pass that's blocked with no end stays so until the office sends `valid` for it (12).**
- **Raising the revision changes nothing else (8).** The office is told that a raise is saved only once the store has reported that very revision on disk.

### Attacks
- **A request gets at most one reply, which goes to its source (9),** and it gets none unless it's signed with its sender's key. The reply is no longer than the request, unless it's part of a download that was offered to that dock at that IP address.
- **A request is acted on at most once (9),** so a recorded copy can't draw a download, change the list or use up a dock's turn. That one from before a restart, or from another address or port, is refused relies on a random seed and SHA-256, and is only tested. A client that asks again after a lost reply makes a new request, so one clerk's changes can be made twice, and override another's in between.
- **A request has exceptions worked out only if a limit on work allows it.** That each dock has its own limit, its size, and that a repeated request is quick, are only tested.

### Where those proofs stop
- They take the store's word for its tables, that each change starts from the last, and that a restart brings back what was saved. So rules 1, 2, 5, 11 and 12 aren't covered across a restore from a backup.
- Every change is proved to follow properly from the state before it, and src/state/history.stet works out rules 1 and 2 for any run of such changes. Joining the steps into a run is left to the reader.
- What's said of a reply is for a request that the server takes as new, and doesn't mistake for a copy of the last because their signatures begin with the same 8 bytes. A dock that has used up its share of the work may be told to wait in place of any answer, except that it's ahead.
- What's said of hashes, downloads and room supposes that the server's cache has nothing newer than the state that a request is using. That's so because the code that answers docks can't wait, which the compiler checks.

## What's checked or tested
Every change is also checked before it's saved, so that the revision never goes back and an edition is never altered. A new edition is checked to be newer than the rest, and one that's read from the disk is checked against its hash.

The rest is only tested, including that no run of changes leaves the server without the memory to serve its list (13). `stet test --scripts` runs all but the last of these:
- The tests in src/scenes/ run the real server on a simulated network and disk. They have crashes, power failures, restores, a clock that's reset, recorded requests and several clients at once, and they look for the secret in the replies, the log and the disk.
- The scripts in test/ run the built server against the sample client. They have a million passes, 2,000 docks at once, lossy and slow links, full and small servers, interrupted and overlapping updates, damaged files, mistyped input and older data folders.
- The scripts in slow/ run some of those with ten million passes, other sizes of memory and many more changes. slow/rig.sh says how to run them.

Stet marks its SHA-256 as experimental, since no cryptographer has reviewed it. The sample client checks it against another implementation.
