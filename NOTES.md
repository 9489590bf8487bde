# Notes

## Open questions about the spec
- **May nodes sign?** The spec gives unforgeable piece labels, and doesn't say what makes a
  certificate believable. Here acknowledgments are signed, and the simulator stands in for the
  signatures. So a certificate names its holders, and anyone can pass it on.
- **Does "stored" mean "valid"?** No. Nodes see only their own piece, so an inconsistent upload can
  get a certificate. It's the readers who find it out, as the spec describes.
- **How many messages may be lost?** Any number, without a wrong answer. To finish, a message that's
  sent again and again has to arrive in the end.

## Rules that must always hold
They hold while fewer than a third of the nodes lie, whatever the network and the uploader do.

1. No certificate is issued unless enough honest nodes hold pieces to rebuild my backup without
   the liars.
2. Nobody is shown two different backups as the same upload: all its certificates agree.
3. If I upload honestly, every reader who finishes gets my file back, byte for byte.
4. If an upload's pieces never belonged together, every reader who finishes reports it invalid.
5. Every reader of an upload gets the same answer, whichever nodes it hears from.
6. Lost messages and liars only delay me. An honest upload gets its certificate, and once an honest
   node has a certificate, every honest node gets one and every reader finishes.
