# A pass list in layers
A UDP server that delivers a list of valid and blocked passes to bike docks, which have to answer offline. It builds a cascade of Bloom filters, in which each layer lists the last one's mistakes. Ten million passes, with one in 20 blocked, come to 650 KB. Between full downloads, a dock gets a correction of 8 bytes for each pass whose answer has changed.

PROTOCOL.md describes the datagrams, and NOTES.md the open questions and smaller rules. client/passlist.py is a sample office and dock, for Python 3.10 or later.

## Running it
Build it with `stet build`. Every key is derived from PASS_SECRET, so keep that for later runs.

    export PASS_SECRET=$(python3 -c 'import secrets; print(secrets.token_hex(32))')
    tmp/main --listen 127.0.0.1:7000 --data data &

The office issues three passes, and dock 7, which has 4,096 bytes, fetches them. The first edition takes up to five seconds to appear.

    office_key=$(client/passlist.py key 0)
    dock_key=$(client/passlist.py key 7)
    printf '1001 valid\n1002 valid\n1003 blocked\n' | PASS_KEY=$office_key client/passlist.py set 127.0.0.1:7000
    PASS_KEY=$dock_key client/passlist.py update 127.0.0.1:7000 7 4096 tmp/dock.list

When a pass is blocked, the dock fetches just 8 bytes.

    echo '1002 blocked' | PASS_KEY=$office_key client/passlist.py set 127.0.0.1:7000
    PASS_KEY=$dock_key client/passlist.py update 127.0.0.1:7000 7 4096 tmp/dock.list
    client/passlist.py lookup tmp/dock.list 1001 1002 1003

Give a dock two and a half times the cascade's size, so that it can fetch a new one while it uses the old. With ten million passes, the server took about 300 MB, and 8 seconds to start.

## What's proved
- **A cascade has no mistakes.** Read from its bytes, it gives the right answer for every pass that it was built from, and the lists that it's built from have every issued pass. That a build succeeds, and is saved under the right revision, is only tested.
- **Exceptions put it right.** Given the changes since a cascade was built, each changed pass gets its latest status and every other keeps its answer. A patch turns one list of exceptions into exactly the other. Finding those changes in the journal is only tested.
- **An offer fits.** The sizes in an offer never add up to more than the dock said was free. That the blocks come to those sizes is only tested.
- **A dock is told to activate only the version on its ticket, and only if it gave that version's digest.** That the digest covers every byte, and that the cache returns the right version, are only tested. The rest relies on SHA-256.
- **A block is sent only for a ticket that passes its check, and no other reply is longer than its request.** That a ticket fails for another dock or address is only tested.
- **Only a request from the office's number reaches the code that changes passes,** and one that names any revision but the present one changes nothing. Each request with changes that is applied raises the revision. That a sender can't be forged is only tested.

## What's checked or tested
Every change is checked before it's saved, so that the revision never goes back and an edition is never altered.

The rest is tested. src/main.tests runs the real server on a simulated network and disk, with crashes, power failures and several clients at once. The scripts in test/ run the built server against the Python client, with a million passes, a lossy link and too little memory. slow/largest.sh does so with ten million passes.

Stet marks its SHA-256 as experimental, since no cryptographer has reviewed it. The Python client checks it against another implementation.
