# Reviews

## 2027-01-09, at 8e6f253: no bug found

What I tried, on the built program:
- 30,000 random command lines, each as an upload, with its wipes and repairs, and with `--near` too.
  They had 1 to 16 nodes, every uploader and lie, any number of liars, up to 70% loss, runs cut
  short, and files that were empty, one byte long or the forgers' own. A separate script checked the
  answers, the exit codes, rules 7 and 12, the counts after each step and the pieces used.
- The 24 given cases, README.md's examples of reports, and odd lists for `--near`.
- Folders, links, pipes, missing files, names with a newline or bad UTF-8, and a full disk for the
  output, which exits with 101 and says why.
- 256 nodes with 20 MB, 7 nodes with 100 MB, 12 wipes in a row, and 100,000 readers.

### For the owner to decide
README.md or NOTES.md names each of these gaps, so I don't count them as bugs. The worst is first.

1. **If the nodes nearby are one piece short, `--near` may save nothing, and the line doesn't show
   it.** The reader then asks every far node, again in each round, but lists only the pieces that it
   used. The command exits with 0. I counted the far pieces that were sent, in a copy of the program
   with a trace added, whose reports were the same:

   | With `--readers 1` | Far pieces on the line | Sent | Sent without `--near` |
   |-|-|-|-|
   | `--nodes 19 --liars 0 --wipe 0 --near 0,1,2,3,4,5,6` | 1 | 17 | 24 |
   | `--nodes 256 --liars 0 --wipe 0 --near $(seq -s, 0 85)` | 1 | 238 | 228 |

   The last row pays for nearly three times the file, to get an 86th of it. It happens with the
   default liars too: `--readers 1 --near 0,1,2` shows 1 far piece, and is sent 8. NOTES.md asks
   whether a restore may go far at all. If it may, should it ask for fewer, or report the cost?
2. **With a third or more lying, `--near` can stop a restore that would have finished.**
   `--liars 3 --lie hollow --near 0,1,2` ends with "the rounds ran out" and exits with 3, though no
   number of rounds would help. Without `--near`, the same nodes restore the file.
3. **Under heavy loss, a restore waits nearby until its rounds run out.** With `--liars 0` and
   `--loss 92`, `--near 1,2,3` was UNFINISHED for 28 of the seeds 1 to 100, such as 8. A restore
   from any node (`--wipe 0`) finished for all of them. This bears on the question of a timeout.
4. **With a third or more lying, an upload that's cut short can pass, and break a rule later.** Put
   the forgers' made-up text in FILE. `FILE --nodes 4 --liars 2 --lie forger --uploader stingy
   --readers 1` says BROKEN, but with `--rounds 1` it says "every rule held". Rule 7 allows that.
5. **Exit code 0 doesn't mean that the named file came back.** `--uploader twofold --seed 3 --near
   1,2,3` restores "a different file", and every rule held.
6. **A second `--near` silently replaces the first,** even a bad one, though `--wipe` adds up.
   `--near 1,2,9 --near 1,2,3` exits with 0.

### Costs
- On 256 nodes, each reader takes about 25 ms and each repairing node 45 ms, even for 64 bytes. So
  `--readers 2000` took 53 s, and 12 wipes of 100 nodes with `--repair` took 37 s.
- Memory grows with the readers: 20 MB with `--readers 100 --near 1,2,3` took 3.9 GB.
