# backup-sim

Simulates storage nodes that prove a backup was stored. A file is split into coded pieces, one for
each node. The nodes exchange signed acknowledgments, and certify the upload once enough of them
hold a piece. Readers rebuild the file from any sufficient subset, and encode it again to catch
pieces that never belonged together. Meanwhile the network loses messages, and some nodes lie. Later
on, disks die, the nodes rebuild their lost pieces, and new readers restore the file.

Of n nodes, up to f = (n - 1) / 3 may lie. A certificate needs n - f holders, and any n - 2f pieces
rebuild the file.

## Running it

    stet build
    tmp/main --uploader honest --uploader inconsistent

That uploads a sample twice, and prints:

    nodes        7, of which 2 may lie
    thresholds   5 to certify, 3 to rebuild
    liars        0 corrupt, 4 fickle

    upload       (sample), 64 bytes, honest
    certificate  b84b8bd791f5d5e2, signed by nodes 0 1 4 5 6
    stored       declared by 5 of 5 honest nodes, held by 5
    uploader     has a certificate
    reader 0     the file, byte for byte, from pieces 1 2 6
    reader 1     the file, byte for byte, from pieces 2 5 6
    reader 2     the file, byte for byte, from pieces 2 3 6
    network      9 rounds, 589 messages, 99 lost, 0 forged
    audit        every rule held

    upload       (sample), 64 bytes, inconsistent
    certificate  d9ff4b8de0242189, signed by nodes 1 2 3 5 6
    stored       declared by 5 of 5 honest nodes, held by 5
    uploader     has a certificate
    reader 0     invalid, from pieces 1 3 4
    reader 1     invalid, from pieces 2 3 4
    reader 2     invalid, from pieces 1 4 6
    network      8 rounds, 535 messages, 105 lost, 0 forged
    audit        every rule held

Name your own files to upload those. `--help` lists every option, and a seed repeats its run.
`--readers` may be 0 to 100,000. Time and memory grow with the readers, the nodes and the file, so
the most readers suit only a small file on a few nodes.

    tmp/main SPEC.md README.md --nodes 19 --loss 60 --seed 7
    tmp/main --nodes 4 --liars 2 --lie fickle --uploader twofold --seed 4

The second has too many liars, and shows the rules breaking. The exit code is 0 if every rule held,
1 if one broke, 2 for a bad option or an unreadable file, 3 if the rounds ran out too soon, and 4 if
a wipe lost a backup. They outrank each other in the order 1, 4, 2, 3, 0.

| `--uploader` | What it does |
|-|-|
| `honest` | Sends each node its piece |
| `inconsistent` | Labels pieces that don't belong together |
| `mislabeled` | Sends pieces that don't match their labels |
| `twofold` | Sends every node its piece of two different files |
| `stingy` | Reaches just enough honest nodes for a certificate, if every liar signs |
| `short` | Reaches one honest node fewer than that |

| `--lie` | What the node does |
|-|-|
| `silent` | Says nothing |
| `hollow` | Acknowledges anything, and serves nothing |
| `corrupt` | Acknowledges anything, and serves damaged pieces |
| `fickle` | Acknowledges anything, and serves whichever upload a reader believes in |
| `sly` | Keeps its signature from the nodes, and shows a certificate to the first reader alone |
| `forger` | Pushes a made-up file, and forges signatures and certificates for it and for the real one |

A forgery passes if all that it says is true when it arrives. So a report may show a forger's
certificate, with every node's name on it.

A cheat's upload with no certificate is UNFINISHED if it could still get one when the rounds run
out. It could if, for any one of the uploader's fingerprints, these together are enough to certify:

- the honest nodes that hold their piece of it;
- the honest nodes that hold no piece yet, and to which the uploader sends their piece of it,
  matching its label;
- the `hollow`, `corrupt` and `fickle` liars, or all of the liars if one is `sly` and there's a
  reader.

Otherwise every rule held. The count takes no notice of `--loss`, even at 100, and it may call an
upload unfinished that the liars would block for ever. It has one exception, which NOTES.md
explains: while fewer than a third of the nodes lie and one is a `forger`, all of the liars count
for an upload of the forgers' own made-up file.

The protocol is in src/node.stet, src/reader.stet and src/uploader.stet.

## Losing disks, repairing and restoring

`--wipe 2,5` is one disaster. Each honest node that it names loses its piece and its certificate,
and a liar carries on as before. Repeat the option for disasters that follow one another.

With `--repair`, each honest node that lacks its piece of the certified upload fetches and checks
that upload as a reader does. It then keeps its own rebuilt piece, even in place of a rival
upload's, unless it finds the upload invalid.

With either option, an upload that has a certificate, and for which every rule held, goes on without
its uploader:

1. a repair, with `--repair`;
2. each wipe in turn, followed by a repair with `--repair`;
3. a restore, by `--readers` new readers who know nothing yet.

Each repair, and the restore, has `--rounds` rounds of its own, with the same loss and liars.

    tmp/main --uploader stingy --lie corrupt --readers 1 --wipe 2,5 --repair

That report ends with these lines. "Held by" counts the honest nodes that then hold their piece of
the certified upload.

    repair       2 rebuilt, held by 5
    wipe         nodes 2 5, held by 3
    repair       2 rebuilt, held by 5
    restore 0    the file, byte for byte
    audit        every rule held

No later step is taken once a step's rounds run out, which is UNFINISHED, or once a wipe leaves
fewer honest holders than it takes to rebuild, which is LOST. Without `--repair`, that run ends:

    wipe         nodes 2 5, held by 1
    audit        LOST: too few honest nodes hold a piece

Each node that rebuilds its piece takes about twice as long as a reader does.

## Restoring from the nodes nearby

`--near 1,2,3` names the nodes that cost nothing to fetch from. The restore's readers take their
pieces from those, though they may ask any node for the certificate. The first readers and the
repairs take no notice of it.

The list is written as for `--wipe`. Repeated lists add up, so `--near 1,2 --near 3` means
`--near 1,2,3`, and together they have to name at least as many nodes as it takes to rebuild. It
works with `--wipe` and `--repair`, or by itself, which takes the same uploads straight on to a
restore. Each restore that finishes then says which pieces it used.

    tmp/main --readers 2 --near 1,2,3

    restore 0    the file, byte for byte, from pieces 1 2 3
    restore 1    the file, byte for byte, from pieces 1 2 3

**A restore can still fetch from afar,** if the nodes nearby lie or lack their pieces, and so can't
supply enough. That's because every reader has to finish (rule 6 in NOTES.md). It first takes all
the good pieces that they would serve. Then it asks one far node for each piece that it lacks: the
lowest-numbered ones that can supply a good piece. It asks again in each round until the piece
arrives, so a far node may send its piece more than once. Here node 0 lies:

    tmp/main --readers 2 --near 0,1,2

    restore 0    the file, byte for byte, from pieces 1 2 3
    restore 1    the file, byte for byte, from pieces 1 2 3

Lost messages only cost rounds. They never make a reader pass over a node, nearby or afar, since the
simulator tells it which ones can't supply a piece. A real reader would need a timeout, which could
come too soon. A reader goes further in the same way however many nodes lie.

## What's proved

These are proved of the code that runs, for any messages in any order, so for every kind of liar and
loss, and not just those above. They suppose that fewer than a third of the nodes lie, that nobody
can forge an honest node's signature or send under another's name, and that SHA-256 has no collision
among the pieces involved. The rules have their numbers from NOTES.md.

- **Rules 1 and 2.** No uploader, honest node or reader accepts a certificate unless enough honest
  nodes hold pieces to rebuild the file without the liars. All that they accept have the same
  fingerprint, which is one that the uploader uploaded (src/cluster.stet). A wipe may later take
  those pieces away, and the certificate stays good.
- During the upload, an honest node takes its piece only from the uploader, and never drops or swaps
  it.
- Any n - 2f of a file's pieces rebuild it, in any order (src/erasure.stet).
- **Rule 3.** An honest uploader sends only the file's pieces, and every reader who finishes gets
  that file, byte for byte. This covers a whole simulated run, from the file to the readers' answers
  (src/guarantees.stet, as are the next two).
- **Rule 4.** If the pieces that are labeled under the certified fingerprint aren't all one file's,
  every reader who finishes reports the upload invalid. A `twofold` upload has a fingerprint for
  each of its files, so this doesn't apply: its readers all get whichever file was certified.
- **Rule 5.** Any two readers who finish have the same answer.
- **Rule 6: nobody loses ground.** Whatever a liar says, no honest party loses a piece, an
  acknowledgment, a certificate or an answer. Each takes in every good message, gives the reply that
  it owes, and in every round sends again whatever may still be needed (src/cluster.stet and
  src/simulation.stet). This leaves out the pieces that a repair fetches, and the rival's piece that
  it replaces. With `--near`, it also leaves out the pieces of nodes that a reader isn't asking.
- **Rule 6: nothing stalls** during the upload. Suppose that it's honest, or an honest node has a
  certificate. Then until everyone is done, some message that an honest party keeps sending, or its
  reply, would get someone further (src/progress.stet). The proof stops there. That a run therefore
  ends, if what's repeated gets through at last, is argued in that file's comment, and no number of
  rounds is proved.
- No message makes a node or the uploader panic as it's handled, outside a repair, or hangs them or
  a reader.
- The audit names each breach that it looks for just when it has happened, and otherwise says LOST
  just when too few honest nodes hold a certified upload, for any number of nodes or liars
  (src/audit.stet).
- **Rule 7.** If the audit passes an upload that has no certificate, no uploader, honest node or
  reader accepts one, however many more rounds are played (src/cutoff.stet). Unlike the rest, this
  is about the six lies above, since the count depends on what each of them signs.
- **Rule 8.** The command exits with 1 just when a report says BROKEN, and with 0 only if
  every report says that every rule held. If a step leaves too few honest holders to rebuild the
  file, it exits with 4, or with 1 if a rule broke too (src/main.stet). This is for any number of
  liars, but leaves out a command that's stopped first, as by a closed pipe or a lack of memory.
- **Rule 9.** A repair never touches a node's piece of the certified upload. Any piece that it gives
  a node has the certified fingerprint, and the bytes that were labeled for that node under it
  (src/recovery.stet, as is the next). A node that finds the upload invalid keeps no new piece.
- **Rule 5, later on.** After any wipes and repairs, a reader who finishes has the answer of every earlier
  reader who did.
- **Rule 5, from nearby.** Two restores of the same finished upload give the same answer, if both finish,
  whichever nodes are nearby (src/recovery.stet). That `--near` leaves the upload itself the same is
  rule 10, which is only tested.
- **Rule 11.** If an honest upload finishes, every honest node holds its piece of the file, for any
  number of liars (src/simulation.stet). That a cheat's upload waits for its good pieces too, and
  that no upload waits for longer, is only tested.
- **Rule 12.** A reader that's given nodes nearby never asks more far nodes for pieces in a round
  than the pieces that it lacks, for any number of liars (src/reader.stet).
- **Staying nearby.** Such a reader asks for and keeps only the pieces nearby, until the simulator
  tells it to look further (src/reader.stet). It's never told to while a node that it asks would
  serve a piece that it lacks, and it then skips no node that would for a higher one. After each
  round's timeouts, if any node would serve a piece that it needs, it's asking one that would
  (src/simulation.stet). This is for any number of liars. An honest node would serve its piece if it
  holds it, and which liars would is only tested.

Signatures aren't real. The proofs take `is_signed` and `honest_holders` in src/cluster.stet as the
meaning of "signed" and "hold", so those two are only tested.

## What's only tested

- That runs finish within their rounds. That's tried with the six lies, and with liars that send
  random messages of every kind before each honest one (src/progress.tests). The same goes for
  repairs and restores, and for every node that lacks a piece getting one.
- That the steps are the ones that the options ask for, in their order, and that they leave the
  upload's lines alone. Their lines are compared with a model's (src/main.tests).
- Rule 10, and that the restore's readers are given the nodes that `--near` names. Generated
  commands are run with and without it, and have to use as many pieces from nearby as are to be had,
  and then the lowest from afar.
- That the audit is shown the answers of the repairing nodes.
- That the count for an upload that's cut short takes in no more nodes than the rule above says, and
  that a run with more `--rounds` begins just as the shorter one did.
- That a certificate which a liar shows to one reader alone reaches the nodes.
- That nothing else panics, such as a reader or a repairing node while it rebuilds a file. A
  collision in SHA-256 could make one panic.
- That the rounds of an upload that never finishes take no longer for a large file (test/stuck.sh).
  It's proved that a piece isn't hashed again each time that it's sent.
- That labels and fingerprints hash every byte that they should.
- That the network delivers anything, and how much it loses, repeats and delays. It's proved to make
  up no message and to change none.
- That the liars and the cheating uploaders do what the tables above say.
- The report's words, the options, the reading of files, and that each file is uploaded in each way.

## What's checked at run time

Each message is checked for forged signatures as it arrives. Each run is also audited, after its
upload and after each later step, which gives the report's last line. The audit looks for a breach
of rules 1 to 5, a lost backup, and rounds that ran out too soon. It doesn't look at where a
restore's pieces came from, so "every rule held" doesn't mean that they were all nearby.
