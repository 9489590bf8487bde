# Notes

## Rules that must always hold
Rules 1 to 7 and 9 hold while fewer than a third of the nodes lie, whatever the network and the
uploader do. Rules 8 and 10 to 12 hold however many lie.

1. No certificate is issued unless enough honest nodes hold pieces to rebuild my backup without
   the liars.
2. Nobody is shown two different backups as the same upload: all its certificates agree.
3. If I upload honestly, every reader who finishes gets my file back, byte for byte.
4. If an upload's pieces never belonged together, every reader who finishes reports it invalid.
5. Every reader of an upload who finishes gets the same answer, whichever nodes it hears from. That
   includes a restore's readers, after any wipes and repairs, and with or without `--near`.
6. Lost messages and liars only delay me. An honest upload gets its certificate, and once an honest
   node has a certificate, every honest node gets one and every reader finishes, even with `--near`.
7. If an upload has no certificate and I'm told that every rule held, more rounds would never have
   given it one.
8. If any report says BROKEN, the command exits with 1. If a wipe leaves too few honest holders to
   rebuild my backup, it never exits with 0.
9. A repair only ever gives a node the very piece that the uploader labeled for it in the certified
   upload, and never takes such a piece away.
10. For the same seed, `--near` changes no line above the restore's.
11. If an honest upload finishes, every honest node holds its piece.
12. With `--near`, a restore's reader never asks more far nodes for pieces in one round than the
    pieces that it lacks.

## Other rules
These are the ones that neither SPEC.md nor README.md gives.

- Each upload is a run of its own, with the same liars. Uploads share no messages or state.
- Readers start with the upload. It's finished when the uploader and every honest node have a
  certificate, every reader has an answer, and the uploader, honest or not, is sending no piece that
  matches its label to an honest node that holds none. If `--rounds` run out first, a certified
  upload is UNFINISHED.
- Besides `--loss`, the network repeats 5% of messages, and holds back 30% in each round. Messages
  that are still on their way when an upload or a step ends never arrive.
- A node counts as having signed for a piece from the moment that it has it from the uploader. It
  doesn't sign for a rebuilt piece.
- Anyone can pass a certificate on. Nodes may issue certificates with different holders for one
  upload, so the report shows one for each fingerprint, and prefers the uploader's.
- The liars sign for each other, so a certificate may name a `silent` node.
- A `sly` liar's first reader is the upload's, and not a repairing node or a restore's reader.
- Pieces whose padding isn't zero are inconsistent, even if they rebuild a file.
- A wipe takes whichever piece an honest node has, even a rival upload's.
- A wipe that leaves too few honest holders is LOST, even if the upload is invalid, or the liars
  would serve the rest.
- A repair ends when each node that lacked its piece has rebuilt it or found the upload invalid. One
  that found it invalid tries again in the next repair.
- If a restore's rounds run out, the readers who had finished still give their answers.
- If an option that takes a number is given more than once, only the last is read.
- Files are held in memory, which takes about ten times a file's size with the default options, and
  about thirteen times with repairs and a restore.
