# Notes

## Open questions about the spec
- **May nodes sign?** The spec gives unforgeable piece labels, and doesn't say what makes a
  certificate believable. Here acknowledgments are signed, and the simulator stands in for the
  signatures. So a certificate names its holders, and anyone can pass it on.
- **Does "stored" mean "valid"?** No. Nodes see only their own piece, so an inconsistent upload can
  get a certificate. It's the readers who find it out, as the spec describes.
- **How many messages may be lost?** Any number, without a wrong answer. To finish, a message that's
  sent again and again has to arrive in the end.
- **Is sending two files as one upload "inconsistent"?** Not here. Each file has its own labels and
  fingerprint, and at most one is certified. Readers get that one, though it may not be the file
  that was named, and the audit passes. To call it invalid, a reader would have to hear of both,
  and one that had already finished would then disagree with it.
- **Should a cheat's upload that's cut short count as unfinished?** Here it exits with 0 if it has
  no certificate, even when more rounds would have given it one, as with
  `--uploader inconsistent --rounds 2`. So 0 doesn't show that any reader caught the cheat.

## Rules that must always hold
They hold while fewer than a third of the nodes lie, whatever the network and the uploader do.

1. No certificate is issued unless enough honest nodes hold pieces to rebuild my backup without
   the liars.
2. Nobody is shown two different backups as the same upload: all its certificates agree.
3. If I upload honestly, every reader who finishes gets my file back, byte for byte.
4. If an upload's pieces never belonged together, every reader who finishes reports it invalid.
5. Every reader of an upload gets the same answer, whichever nodes it hears from.
6. Lost messages and liars only delay me. An honest upload gets its certificate, and once an honest
   node has a certificate, every honest node gets one and every reader finishes.

## Other rules
- There are 1 to 256 nodes, since the erasure code has 256 points. Nodes and readers count from 0.
- Each upload is a run of its own, with the same liars. Uploads share no messages or state.
- Nobody can send under another's name, and a message with a forged signature is dropped and counted.
- A node counts as having signed for a piece from the moment that it holds it. So a forgery passes
  if all that it says has come true by the time it arrives.
- The liars sign for each other, so a certificate may name a `silent` node.
- Besides `--loss`, the network repeats 5% of messages, and holds back 30% in each round.
- Readers start with the upload. A run ends when the uploader and every honest node have a
  certificate and every reader has an answer, or else after `--rounds`.
- A cheat's upload that's never certified breaks no rule, so it exits with 0.
- Nodes may issue certificates with different holders for one upload. The report shows one for each
  fingerprint, and prefers the uploader's.
- Pieces whose padding isn't zero are inconsistent, even if they rebuild a file.
- Files are held in memory, which takes about ten times a file's size with the default options.
- An unreadable file ends the command, after the reports of the files before it. It exits with 2,
  even if one of those broke a rule.
