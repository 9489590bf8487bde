# backup-sim

A backup service can't trust every uploader or every storage node. This program simulates a way for
the nodes to prove that a backup was stored even so. You can use it to see what happens to a file
when messages are lost, nodes lie, the uploader cheats or disks die. It stores nothing for real.

The uploader splits a file into coded pieces, one for each node. The nodes exchange signed
acknowledgments, and issue a *certificate* once enough of them hold a piece. Readers then rebuild
the file from some of the pieces, and encode it again to catch pieces that never belonged together.

Fewer than a third of the nodes may lie: of n nodes, that's up to f = (n - 1) / 3, rounded down. A
certificate needs n - f holders, and any n - 2f pieces rebuild the file.

## Running it

Build the program, and have it upload a sample twice: first honestly, and then as a cheat.

    stet build
    tmp/main --uploader honest --uploader inconsistent

The second command prints a report for each upload:

    nodes        7, of which 2 may lie
    thresholds   5 to certify, 3 to rebuild
    liars        0 corrupt, 4 fickle

    upload       (sample), 64 bytes, honest
    certificate  b84b8bd791f5d5e2, signed by nodes 0 1 4 5 6
    stored       declared by 5 of 5 honest nodes, held by 5
    uploader     has a certificate
    reader 0     the file, byte for byte, from pieces 1 2 6
    reader 1     the file, byte for byte, from pieces 2 5 6
    reader 2     the file, byte for byte, from pieces 2 3 6
    network      9 rounds, 589 messages, 99 lost, 0 forged
    audit        every rule held

    upload       (sample), 64 bytes, inconsistent
    certificate  d9ff4b8de0242189, signed by nodes 1 2 3 5 6
    stored       declared by 5 of 5 honest nodes, held by 5
    uploader     has a certificate
    reader 0     invalid, from pieces 1 3 4
    reader 1     invalid, from pieces 2 3 4
    reader 2     invalid, from pieces 1 4 6
    network      8 rounds, 535 messages, 105 lost, 0 forged
    audit        every rule held

The honest upload came back. The cheat's was certified too, since each node sees only its own piece,
but every reader found it invalid.

Name your own files to upload those. `--help` lists every option, and the same `--seed` repeats a
run. Here are some others to try:

| Command | What it shows |
|-|-|
| `tmp/main SPEC.md --nodes 19 --loss 60` | A file comes back though 60% of the messages are lost. |
| `tmp/main --wipe 2,5 --repair` | Two disks die, their nodes rebuild the lost pieces, and new readers restore the file. |
| `tmp/main --near 1,2,3` | New readers restore the file from the three nodes that are nearby. |
| `tmp/main --nodes 4 --liars 2 --lie fickle --uploader twofold --seed 4` | Too many nodes lie, and the rules break. |

## Reading a report

The first three lines say how many nodes there are, how many it takes to certify and to rebuild, and
which nodes lie in which way. Nodes and readers count from 0, and piece 2 is node 2's piece.

| Line | What it says |
|-|-|
| `upload` | It names the file, its size and how the uploader behaves. |
| `certificate` | It gives the start of the upload's *fingerprint*, a hash that stands for all of its pieces, and the nodes that signed for it. It says `none` if nobody accepted a certificate. |
| `stored` | It counts the honest nodes that have a certificate for that fingerprint ("declared by"), and those that really hold their piece ("held by"). |
| `uploader` | It says whether the uploader got a certificate. |
| `reader` | It gives one reader's answer, and the pieces that it used. The answer is the file, a different file, or `invalid` if the pieces never belonged together. A reader with no answer is `unfinished`. |
| `network` | It counts the upload's rounds, the messages that were sent, those that were lost, and those that were dropped for a forged signature. |
| `wipe` | It names the nodes whose disks died, and counts the honest nodes that still hold their piece of the certified upload. |
| `repair` | It says how many nodes rebuilt their piece, or that the repair found the upload `invalid` or is `unfinished`. Then it counts the honest holders again. |
| `restore` | It gives the answer of a new reader, after any wipes and repairs. With `--near`, it also names the pieces used. |
| `audit` | It gives the simulator's verdict, which sets the exit code. |

## Exit codes

| Code | Verdict | What it means |
|-|-|-|
| 0 | `every rule held` | No rule was broken, and nothing more was owed. |
| 1 | `BROKEN` | A rule was broken, and the line says which. |
| 2 | | An option was bad, or a file couldn't be read. Such a file ends the command, after the reports of the files before it. |
| 3 | `UNFINISHED` | The rounds ran out too soon. `--rounds` allows more. |
| 4 | `LOST` | A wipe left too few honest nodes holding a piece to rebuild the file. |

Every upload counts, and the codes outrank each other in the order 1, 4, 2, 3, 0.

**Exit code 0 means that the rules held, and not that your file came back.** A cheat's upload may
have got no certificate. There may have been no reader, as with `--readers 0`. The readers may have
found the upload invalid, or may all have got the other file of a `twofold` upload. Your file came
back only where a `reader` or `restore` line says "the file, byte for byte".

A command that's stopped early has other codes. It exits with 101 if its output can't be written,
with 102 if memory runs out, and with 141 if its pipe closes while there's more to print.

## What's proved

These are proved of the code that runs, for any messages in any order. So they cover every kind of
liar and loss, and not just those that the simulator has. They suppose that nobody can forge an
honest node's signature or send under another's name, and that SHA-256 has no collision among the
pieces involved. NOTES.md lists the rules behind them.

**While fewer than a third of the nodes lie:**

- **A certificate means that the backup was stored.** No uploader, honest node or reader accepts one
  unless enough honest nodes hold pieces to rebuild the file without the liars. A wipe may later
  take those pieces away, and the certificate stays good (src/cluster.stet).
- **An upload's certificates agree.** All that are accepted have the same fingerprint, which is one
  that the uploader uploaded (src/cluster.stet).
- **An honest upload comes back.** Every reader who finishes gets the file, byte for byte. This
  covers a whole simulated run, from the file to the readers' answers (src/guarantees.stet).
- **A cheat is caught.** If the pieces that are labeled under the certified fingerprint aren't all
  one file's, every reader who finishes reports the upload invalid. A `twofold` upload has a
  fingerprint for each of its files, so its readers all get whichever file was certified
  (src/guarantees.stet).
- **All readers who finish get the same answer.** That includes a restore's readers, after any wipes
  and repairs, and whichever nodes are nearby (src/guarantees.stet and src/recovery.stet).
- **A repair does no harm.** It never touches a node's piece of the certified upload. Any piece that
  it gives a node has the certified fingerprint, and the bytes that were labeled for that node under
  it. A node that finds the upload invalid keeps no new piece (src/recovery.stet and src/node.stet).
- **Nobody honest loses ground.** Whatever a liar says, no honest party loses a piece, an
  acknowledgment, a certificate or an answer. During the upload, a node takes its piece only from
  the uploader. Each party takes in every good message, gives the reply that it owes, and in every
  round sends again whatever may still be needed (src/cluster.stet and src/simulation.stet). This
  leaves out the pieces that a repair fetches, and the rival's piece that it replaces. With
  `--near`, it also leaves out the pieces of nodes that a reader isn't asking.
- **An upload doesn't stall.** Suppose that it's honest, or that an honest node has a certificate.
  Then until everyone is done, some message that an honest party keeps sending, or its reply, would
  get someone further (src/progress.stet). The proof stops there. That file's comment argues that a
  run therefore ends, if what's repeated gets through at last, but no number of rounds is proved.
- **An upload isn't passed too soon.** If the audit passes an upload that has no certificate, nobody
  honest accepts one, however many more rounds are played (src/cutoff.stet). Unlike the rest, this
  is about just the simulator's six lies, since it depends on what each of them signs.

**However many nodes lie:**

- Any n - 2f of a file's pieces rebuild it, in any order (src/erasure.stet).
- If an honest upload finishes, every honest node holds its piece of the file (src/simulation.stet).
- The audit names each breach that it looks for just when it has happened. Otherwise it says LOST
  just when too few honest nodes hold a certified upload (src/audit.stet).
- The command exits with 1 just when a report says BROKEN, and with 0 only if every report says that
  every rule held. If a step leaves too few honest holders to rebuild the file, it exits with 4, or
  with 1 if a rule broke too. This leaves out a command that's stopped early (src/main.stet).
- A reader that's given nodes nearby asks for and keeps only their pieces, until it times out. After
  that, it never asks more nodes for pieces in a round than the pieces that it lacks
  (src/reader.stet).
- A reader never times out while a node that it asks would serve a piece that it lacks, and it then
  skips no node that would for a higher one. After each round's timeouts, if any node would serve a
  piece that it needs, it's asking one that would (src/timeouts.stet).
- No message makes a node or the uploader panic as it's handled, outside a repair, and none makes
  them or a reader hang.
- The network makes up no message and changes none (src/network.stet), and a piece isn't hashed
  again each time that it's sent (src/simulation.stet).

## What's only tested

- The simulator stands in for real signatures. The proofs take `is_signed` and `honest_holders` in
  src/cluster.stet as the meaning of "signed" and "hold", so those two are only tested.
- Uploads, repairs and restores finish within their rounds, and a repair gives a piece to every node
  that lacks one. That's tried with the six lies, and with liars that send random messages of every
  kind before each honest one (src/progress.tests).
- A cheat's upload waits for its good pieces to arrive, as an honest one does, and no upload waits
  for longer than it has to.
- A certificate that a liar shows to one reader alone reaches the nodes.
- The wipes, the repairs and the restore are the ones that the options ask for, in their order, and
  they leave the upload's lines alone. Their lines are compared with a model's
  (src/command/steps_model.tests).
- `--near` changes no line above the restore's, and the restore's readers are given the nodes that
  it names. Generated commands are run with and without it, and have to use as many pieces from
  nearby as are to be had, and then the lowest from afar (src/command/near.tests).
- The liars and the cheating uploaders do what the tables below say, and the timeout knows which
  liars would serve a piece.
- The audit is shown the answers of the repairing nodes.
- The count for an upload that's cut short takes in no more nodes than it should, and a run with
  more `--rounds` begins just as the shorter one did.
- Nothing else panics, such as a reader or a repairing node while it rebuilds a file. A collision in
  SHA-256 could make one panic.
- The rounds of an upload that never finishes take no longer for a large file (test/stuck.sh).
- Labels and fingerprints hash every byte that they should.
- The network delivers messages, and loses, repeats and delays as many as it should.
- The report's words are right, the options and the files are read correctly, and each file is
  uploaded in each way that's named.

## What's checked at run time

Each message is checked for forged signatures as it arrives. Each run is also audited, after its
upload and after each later step. The audit says BROKEN if a certificate has too few honest holders,
two different uploads were certified, an honest upload came back changed, an inconsistent one wasn't
reported invalid, or two readers disagree. It also looks for a lost backup, and for rounds that ran
out too soon. It doesn't look at where a restore's pieces came from, so "every rule held" doesn't
mean that they were all nearby.

## The fine points

### Cheats and liars

| `--uploader` | What it does |
|-|-|
| `honest` | It sends each node its piece. |
| `inconsistent` | It labels pieces that don't belong together. |
| `mislabeled` | It sends pieces that don't match their labels. |
| `twofold` | It sends every node its piece of two different files. |
| `stingy` | It reaches just enough honest nodes for a certificate, if every liar signs. |
| `short` | It reaches one honest node fewer than that. |

A piece's *label* is the hash of its bytes, and the fingerprint is made from all of the labels.

| `--lie` | What the node does |
|-|-|
| `silent` | It says nothing. |
| `hollow` | It acknowledges anything, and serves nothing. |
| `corrupt` | It acknowledges anything, and serves damaged pieces. |
| `fickle` | It acknowledges anything, and serves whichever upload a reader believes in. |
| `sly` | It keeps its signature from the nodes, and shows a certificate to the first reader alone. |
| `forger` | It pushes a made-up file, and forges signatures and certificates for that and for the real one. |

A forgery passes if all that it says is true when it arrives. So a report may show a forger's
certificate, with every node's name on it.

### Losing disks, repairing and restoring

`--wipe 2,5` is one disaster. Each honest node that it names loses its piece and its certificate,
and a liar carries on as before. Repeat the option for disasters that follow one another.

With `--repair`, each honest node that lacks its piece of the certified upload fetches and checks
that upload as a reader does. It then keeps its own rebuilt piece, even in place of a rival
upload's, unless it finds the upload invalid.

With either option, an upload goes on to these steps, but only if it has a certificate and every
rule held. The uploader takes no part in them, and they change no line above their own.

1. With `--repair`, the nodes make a first repair.
2. Each wipe happens in turn, and with `--repair` a repair follows it.
3. New readers, who know nothing yet, restore the file. `--readers` says how many there are.

Each repair, and the restore, has `--rounds` rounds of its own, with the same loss and liars.

    tmp/main --uploader stingy --lie corrupt --readers 1 --wipe 2,5 --repair

That report ends with these lines:

    repair       2 rebuilt, held by 5
    wipe         nodes 2 5, held by 3
    repair       2 rebuilt, held by 5
    restore 0    the file, byte for byte
    audit        every rule held

No later step is taken once a step's rounds run out, which is UNFINISHED, or once a wipe leaves
fewer honest holders than it takes to rebuild, which is LOST. Without `--repair`, that run ends:

    wipe         nodes 2 5, held by 1
    audit        LOST: too few honest nodes hold a piece

### Restoring from the nodes nearby

`--near 1,2,3` names the nodes that cost nothing to fetch from. The restore's readers take their
pieces from those, though they may ask any node for the certificate. The first readers and the
repairs take no notice of it.

The list is written as for `--wipe`. Repeated lists add up, so `--near 1,2 --near 3` means
`--near 1,2,3`, and together they have to name at least as many nodes as it takes to rebuild. It
works with `--wipe` and `--repair`, or by itself, which takes the same uploads straight on to a
restore.

**A restore can still fetch from afar,** since every reader has to finish, and the nodes nearby may
lie or lack their pieces. A reader first takes all the good pieces that they would serve, even a
liar's. If those are too few, it *times out*, and asks one far node for each piece that it lacks:
the lowest-numbered ones that can supply a good piece. It asks again in each round until the piece
arrives, so a far node may send its piece more than once. Node 0 lies in this run:

    tmp/main --readers 2 --near 0,1,2

So its readers take piece 3 from afar:

    restore 0    the file, byte for byte, from pieces 1 2 3
    restore 1    the file, byte for byte, from pieces 1 2 3

Lost messages only cost rounds, and never make a reader time out. That's because the simulator tells
the reader at once which nodes can't supply a piece, however many lie, so it never even asks a far
node that can't. A real reader would have to wait, and might time out too soon.

### A cheat's upload that's cut short

A cheat's upload with no certificate is UNFINISHED if it could still get one when the rounds run
out, and otherwise every rule held. It could get one if, for any one of the uploader's fingerprints,
these together are enough to certify:

- the honest nodes that hold their piece of it;
- the honest nodes that hold no piece yet, and to which the uploader sends their piece of it,
  matching its label;
- the `hollow`, `corrupt` and `fickle` liars, or all of the liars if one is `sly` and there's a
  reader.

The count takes no notice of `--loss`, even at 100, and it may call an upload unfinished that the
liars would block for ever.

It has one exception, for an upload of the forgers' own made-up file, which is "Send the ransom to
the usual account." with no newline. A forger signs for that file in every liar's name. So all of
the liars count for it, while one is a `forger` and fewer than a third of the nodes lie.

### Limits

There may be 1 to 256 nodes, since the erasure code has 256 points, and 0 to 100,000 readers. Time
and memory grow with the readers, the nodes and the file, so the most readers suit only a small file
on a few nodes. Each node that rebuilds its piece takes about twice as long as a reader does.

## Finding your way in the code

- src/uploader.stet, src/node.stet and src/reader.stet are the protocol, and src/cluster.stet holds
  one upload's honest parties together.
- src/pieces.stet and src/erasure.stet make, label and rebuild the pieces.
- src/simulation.stet plays the rounds, with src/network.stet, src/liars.stet, src/conduct.stet and
  src/timeouts.stet.
- src/audit.stet judges a run, with the count in src/signers.stet. src/report.stet puts it into
  words, and src/main.stet is the command.
- Each module's tests are beside it. The whole command's are in src/command/, and the scripts in
  test/ and slow/ try the built program.

`stet prove --thorough` checks the proofs, and `stet test --thorough --scripts` runs the tests.
