# Reviews

## 2027-01-09, at b336c11
**No bug found.**

### What was tried
- The 16 given cases, and 20,000 generated scripts, compared row by row with a new model written
  from the tickets and NOTES.md. They had 1 to 5 chains of 1 to 4 nodes, outages, restarts, 32,000
  handovers and 3,750 steps that don't fit. Nothing differed.
- 6,000 random runs, with up to 70% loss, no patience, 60 counter kills or every writer killed.
  Their totals, kills, lost positions, junk repairs and `--service` all agreed with the printed log.
- Malformed steps and options, CR LF, a byte-order mark, every Unicode character in TEXT and a 50 MB
  line. A script from a link, a pipe, a folder and the program's own report. Full and closed output.
- 100,000 handovers and a read, in seven shapes, such as all to one writer, one line passed on each
  time, and a restart before each. None took over 2 seconds. A million appends took 4, and a random
  run of a million lines took 10.

### For the owner to decide
1. **A line that has reached its head isn't appended by NEW, though TICKET.md says that it is.**
   This is the open question in NOTES.md, and it keeps the line from being in the log twice. But
   after `begin ann 1 api one`, `kill ann` and `handover ann bob`:
   - The Log shows `(unfinished)` and no text until the position is read, though bob is idle.
   - The line depends on ann's chain alone. With `down 0.0` before the handover, bob writes no copy
     to a healthy chain, and `read` and `read api` wait.
   - It can't be passed on: `kill bob` and `handover bob cy` exit with 2, since bob was idle.
2. **If a service's first position becomes junk, each read of it goes through the whole log before
   that.** A handover often causes this. After 100,000 `api` lines, `begin b 0 mail x`, `kill b`,
   `handover b c` and `read mail` read 100,002 positions to find one line. That follows the rule for
   junk in NOTES.md, and one such read is quick. But every read is kept, so 4,000 such services,
   read once each, took 5 seconds and 2.4 GB, and twice as many take four times that.
3. **A `begin` that has to wait loses its pause,** as NOTES.md says. `down 0.0`, `begin a 1 s x`,
   `up 0.0` and `resume a` finish the line, so a script that goes on to `kill a` rehearses an idle
   writer's death, and not a half-written entry.
4. **The direction marks U+200E, U+200F and U+061C are left out of printed TEXT, with no sign.**
   They turn up in Hebrew and Arabic text, so such a line won't match a search for what was typed.
   NOTES.md only says that control characters are printed as U+FFFD.
