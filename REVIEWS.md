# Reviews

## 2027-01-09, at 8e6f253: no bug found

What I tried, on the built program:
- 30,000 random command lines, each as an upload, with its wipes and repairs, and with `--near` too.
  They had 1 to 16 nodes, every uploader and lie, any number of liars, up to 70% loss, runs cut
  short, and files that were empty, one byte long or the forgers' own. A separate script checked the
  answers, the exit codes, rules 7 and 12, the counts after each step and the pieces used.
- The 24 given cases, README.md's examples of reports, and odd lists for `--near`.
- Folders, links, pipes, missing files, names with a newline or bad UTF-8, and a full disk for the
  output, which exits with 101 and says why.
- 256 nodes with 20 MB, 7 nodes with 100 MB, 12 wipes in a row, and 100,000 readers.

### For the owner to decide
README.md or NOTES.md names each of these gaps, so I don't count them as bugs. The worst is first.

1. **If the nodes nearby are one piece short, `--near` may save nothing, and the line doesn't show
   it.** The reader then asks every far node, again in each round, but lists only the pieces that it
   used. The command exits with 0. I counted the far pieces that were sent, in a copy of the program
   with a trace added, whose reports were the same:

   | With `--readers 1` | Far pieces on the line | Sent | Sent without `--near` |
   |-|-|-|-|
   | `--nodes 19 --liars 0 --wipe 0 --near 0,1,2,3,4,5,6` | 1 | 17 | 24 |
   | `--nodes 256 --liars 0 --wipe 0 --near $(seq -s, 0 85)` | 1 | 238 | 228 |

   The last row pays for nearly three times the file, to get an 86th of it. It happens with the
   default liars too: `--readers 1 --near 0,1,2` shows 1 far piece, and is sent 8. NOTES.md asks
   whether a restore may go far at all. If it may, should it ask for fewer, or report the cost?
2. **With a third or more lying, `--near` can stop a restore that would have finished.**
   `--liars 3 --lie hollow --near 0,1,2` ends with "the rounds ran out" and exits with 3, though no
   number of rounds would help. Without `--near`, the same nodes restore the file.
3. **Under heavy loss, a restore waits nearby until its rounds run out.** With `--liars 0` and
   `--loss 92`, `--near 1,2,3` was UNFINISHED for 28 of the seeds 1 to 100, such as 8. A restore
   from any node (`--wipe 0`) finished for all of them. This bears on the question of a timeout.
4. **With a third or more lying, an upload that's cut short can pass, and break a rule later.** Put
   the forgers' made-up text in FILE. `FILE --nodes 4 --liars 2 --lie forger --uploader stingy
   --readers 1` says BROKEN, but with `--rounds 1` it says "every rule held". Rule 7 allows that.
5. **Exit code 0 doesn't mean that the named file came back.** `--uploader twofold --seed 3 --near
   1,2,3` restores "a different file", and every rule held.
6. **A second `--near` silently replaces the first,** even a bad one, though `--wipe` adds up.
   `--near 1,2,9 --near 1,2,3` exits with 0.

### Costs
- On 256 nodes, each reader takes about 25 ms and each repairing node 45 ms, even for 64 bytes. So
  `--readers 2000` took 53 s, and 12 wipes of 100 nodes with `--repair` took 37 s.
- Memory grows with the readers: 20 MB with `--readers 100 --near 1,2,3` took 3.9 GB.

## 2027-01-09, at 2130c70: a second look, and no bug found

What I tried, on the built program, where the first review didn't look:
- 5,000 random command lines with up to 50 nodes, three files and three uploaders at once. Without
  the newer options, their reports were the same, byte for byte, as those of the builds from before
  `--near` (ee4c291) and before `--wipe` (02bccf6). Rule 12 and the exit codes held across several
  uploads. With fewer than a third lying, those that were UNFINISHED were run again with 3,000
  rounds, and no honest or certified upload was still unfinished.
- Every number of nodes from 1 to 256, with files that end at the edge of a stripe. A separate
  Reed-Solomon coder gave the same fingerprints. So it did on one node for 2.2 GB, which was read
  back, and for 4.3 GB, which was only uploaded.
- 256 nodes with each cheat, half of them lying, and 95% and 100% loss, some for all 500 rounds. The
  slowest took 12 s. Repairing 85 of 256 nodes for 10 MB took 27 s.
- Memory for 100 MB, which is as NOTES.md says, even after seven repaired wipes or twelve uploads.
- The program's output as its own input, by a file and by a pipe, a pipe that's silent for 70 s,
  files in /proc, and a file that's being overwritten and replaced.
- Numbers that overflow, signs and other scripts' digits in the options, and an unreadable file
  after an upload that's UNFINISHED, LOST or BROKEN.

### For the owner to decide
These follow from rules in NOTES.md and README.md, so I don't count them as bugs. The worst is
first.

1. **Lost messages can leave an honest upload a piece short for good.** The upload ends once
   everyone has a certificate or an answer, even if the uploader is still sending a piece. The only
   sign is "held by". It's rare: 1 of the seeds 1 to 1,000 at `--loss 50`, and none at 20, or 14 and
   2 with `--readers 0`. It has two costs, and `--repair` or `--loss 0` avoids both:
   - `--loss 50 --seed 484 --wipe 2,3` is LOST, though five honest nodes should bear losing two.
     Rule 6 begins "Lost messages and liars only delay me".
   - `--liars 0 --loss 50 --seed 246 --near 1,2,3` pays for a far piece in all three restores,
     with no liar, cheat or wipe, since node 2 never got its piece. README.md says "Lost messages
     never send a reader further", which is true only of those lost during the restore.

   Should an upload go on until every honest node that's sent a good piece has it? That would change
   some of today's reports. If not, those two sentences promise too much.
2. **Exit code 0 doesn't mean that anything was restored,** even with `--near`, `--wipe` or
   `--repair`. This widens gap 5 above. Each of these says "every rule held":
   - `--uploader short --wipe 0,1,2,3,4,5,6 --near 1,2,3` has no certificate, so no step is taken.
   - `--uploader inconsistent --readers 0 --repair --near 1,2,3` has no restore, and no line says
     that the backup is invalid, since "0 rebuilt" checks nothing.
