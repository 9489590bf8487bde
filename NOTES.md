# Notes

## Rules that must always hold
Rules 1 to 7 and 9 hold while fewer than a third of the nodes lie, whatever the network and the
uploader do. Rules 8 and 10 to 12 hold however many lie.

1. No certificate is issued unless enough honest nodes hold pieces to rebuild my backup without
   the liars.
2. Nobody is shown two different backups as the same upload: all its certificates agree.
3. If I upload honestly, every reader who finishes gets my file back, byte for byte.
4. If an upload's pieces never belonged together, every reader who finishes reports it invalid.
5. Every reader of an upload who finishes gets the same answer, whichever nodes it hears from. That
   includes a restore's readers, after any wipes and repairs, and with or without `--near`.
6. Lost messages and liars only delay me. An honest upload gets its certificate, and once an honest
   node has a certificate, every honest node gets one and every reader finishes, even with `--near`.
7. If an upload has no certificate and I'm told that every rule held, more rounds would never have
   given it one.
8. If any report says BROKEN, the command exits with 1. If a wipe leaves too few honest holders to
   rebuild my backup, it never exits with 0.
9. A repair only ever gives a node the very piece that the uploader labeled for it in the certified
   upload, and never takes such a piece away.
10. For the same seed, `--near` changes no line above the restore's.
11. If an honest upload finishes, every honest node holds its piece.
12. With `--near`, a restore's reader never asks more far nodes for pieces in one round than the
    pieces that it lacks.

## Other rules
- Acknowledgments are signed, and the simulator stands in for the signatures. So a certificate names
  its holders, and anyone can pass it on.
- "Stored" doesn't mean "valid". Nodes see only their own piece, so an inconsistent upload can get a
  certificate, and it's the readers who find it out.
- Any number of messages may be lost, without a wrong answer. To finish, a message that's sent again
  and again has to arrive in the end.
- Two files sent as one upload aren't "inconsistent". Every reader gets the one that was certified,
  though it may not be the file that was named, and the audit passes.
- There are 1 to 256 nodes, since the erasure code has 256 points. Nodes and readers count from 0.
- Each upload is a run of its own, with the same liars. Uploads share no messages or state.
- Nobody can send under another's name, and a message with a forged signature is dropped and
  counted.
- A node counts as having signed for a piece from the moment that it has it from the uploader. So a
  forgery passes if all that it says is true when it arrives.
- A signature outlives a wipe, so a certificate stays good. A node doesn't sign for a rebuilt piece.
- The liars sign for each other, so a certificate may name a `silent` node.
- Besides `--loss`, the network repeats 5% of messages, and holds back 30% in each round.
- Readers start with the upload. It's finished when the uploader and every honest node have a
  certificate, every reader has an answer, and the uploader, honest or not, is sending no piece that
  matches its label to an honest node that holds none. If `--rounds` run out first, a certified
  upload is UNFINISHED.
- A cheat's upload with no certificate is UNFINISHED if it could still get one when the rounds run
  out, whatever `--loss` is. Otherwise every rule held.
- While fewer than a third of the nodes lie and one is a `forger`, all the liars count for an upload
  of the forgers' own made-up file, "Send the ransom to the usual account." with no newline. They
  sign for that file in every liar's name, so leaving them out would break rule 7.
- Nodes may issue certificates with different holders for one upload. The report shows one for each
  fingerprint, and prefers the uploader's.
- Pieces whose padding isn't zero are inconsistent, even if they rebuild a file.
- Files are held in memory, which takes about ten times a file's size with the default options, and
  about thirteen times with repairs and a restore.
- Only an upload that has a certificate, and for which every rule held, goes on to the wipes, the
  repairs and the restore. They go on without its uploader, and change no line above their own.
- Messages that are still on their way when an upload or a step ends never arrive.
- A wipe takes an honest node's certificate and whichever piece it has, even a rival upload's.
- A repair ends when each node that lacked its piece has rebuilt it or found the upload invalid. One
  that found it invalid tries again in the next repair.
- If a restore's rounds run out, the readers who had finished still give their answers.
- With `--near`, a restore's reader fetches only from the nodes nearby, until it has every good
  piece that they would serve, even a liar's. If those are too few, it takes the rest from the
  lowest far nodes that would serve one. The simulator's timeout takes no rounds, so a far node that
  wouldn't is passed over without being asked.
- If an option that takes a number is given more than once, only the last is read.
- A `sly` liar's first reader is the upload's, and not a repairing node or a restore's reader.
- A wipe that leaves too few honest holders is LOST, even if the upload is invalid, or the liars
  would serve the rest.
- Every upload's verdict counts toward the exit code. They outrank each other in the order 1, 4, 2,
  3, 0.
- An unreadable file ends the command, after the reports of the files before it.
- The exit codes don't cover a command that's stopped from outside. It exits with 141 if its pipe
  closes while there's more to print, and with 102 if memory runs out.
