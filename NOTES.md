# Notes

## Open questions about the spec
- **Should the liars count when the upload is the forgers' own made-up file?** The count for an
  upload that's cut short leaves forgers out. But they sign in every liar's name for their made-up
  file, "Send the ransom to the usual account." with no newline. Upload those very bytes with
  `--uploader stingy --lie forger`, and there's no certificate after 2 rounds, but there is later.
  To say that every rule held would break rule 7. So while fewer than a third of the nodes lie and
  one is a forger, all the liars count for that one fingerprint. The alternative is for forgers to
  make up another file, which would change the rest of those runs' reports.
- **Does rule 8 cover a command that's stopped from outside?** Not here. If its pipe closes while
  there's more to print, as with `| grep -q BROKEN` on a long report, it exits with 141 as other
  tools do. If memory runs out on a later file, it exits with 102.

## Rules that must always hold
Rules 1 to 7 hold while fewer than a third of the nodes lie, whatever the network and the uploader
do. Rule 8 holds however many lie.

1. No certificate is issued unless enough honest nodes hold pieces to rebuild my backup without
   the liars.
2. Nobody is shown two different backups as the same upload: all its certificates agree.
3. If I upload honestly, every reader who finishes gets my file back, byte for byte.
4. If an upload's pieces never belonged together, every reader who finishes reports it invalid.
5. Every reader of an upload gets the same answer, whichever nodes it hears from.
6. Lost messages and liars only delay me. An honest upload gets its certificate, and once an honest
   node has a certificate, every honest node gets one and every reader finishes.
7. If an upload has no certificate and I'm told that every rule held, more rounds would never have
   given it one.
8. If any report says BROKEN, the command exits with 1.

## Other rules
- Acknowledgments are signed, and the simulator stands in for the signatures. So a certificate names
  its holders, and anyone can pass it on.
- "Stored" doesn't mean "valid". Nodes see only their own piece, so an inconsistent upload can get a
  certificate, and it's the readers who find it out.
- Any number of messages may be lost, without a wrong answer. To finish, a message that's sent again
  and again has to arrive in the end.
- Two files sent as one upload aren't "inconsistent". Every reader gets the one that was certified,
  though it may not be the file that was named, and the audit passes.
- There are 1 to 256 nodes, since the erasure code has 256 points. Nodes and readers count from 0.
- Each upload is a run of its own, with the same liars. Uploads share no messages or state.
- Nobody can send under another's name, and a message with a forged signature is dropped and counted.
- A node counts as having signed for a piece from the moment that it holds it. So a forgery passes
  if all that it says is true when it arrives.
- The liars sign for each other, so a certificate may name a `silent` node.
- Besides `--loss`, the network repeats 5% of messages, and holds back 30% in each round.
- Readers start with the upload. A run ends when the uploader and every honest node have a
  certificate and every reader has an answer, or else after `--rounds`.
- A cheat's upload with no certificate is UNFINISHED if it could still get one when the rounds run
  out, whatever `--loss` is. Otherwise every rule held.
- Nodes may issue certificates with different holders for one upload. The report shows one for each
  fingerprint, and prefers the uploader's.
- Pieces whose padding isn't zero are inconsistent, even if they rebuild a file.
- Files are held in memory, which takes about ten times a file's size with the default options.
- Every upload's verdict counts toward the exit code.
- An unreadable file ends the command, after the reports of the files before it. It exits with 1 if
  one of those broke a rule, and otherwise with 2, even if one was unfinished.
