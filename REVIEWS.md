# Reviews

## 2027-01-09, at b336c11
**No bug found.**

### What was tried
- The 16 given cases, and 20,000 generated scripts, compared row by row with a new model written
  from the tickets and NOTES.md. They had 1 to 5 chains of 1 to 4 nodes, outages, restarts, 32,000
  handovers and 3,750 steps that don't fit. Nothing differed.
- 6,000 random runs, with up to 70% loss, no patience, 60 counter kills or every writer killed.
  Their totals, kills, lost positions, junk repairs and `--service` all agreed with the printed log.
- Malformed steps and options, CR LF, a byte-order mark, every Unicode character in TEXT and a 50 MB
  line. A script from a link, a pipe, a folder and the program's own report. Full and closed output.
- 100,000 handovers and a read, in seven shapes, such as all to one writer, one line passed on each
  time, and a restart before each. None took over 2 seconds. A million appends took 4, and a random
  run of a million lines took 10.

### For the owner to decide
1. **A line that has reached its head isn't appended by NEW, though TICKET.md says that it is.**
   This is the open question in NOTES.md, and it keeps the line from being in the log twice. But
   after `begin ann 1 api one`, `kill ann` and `handover ann bob`:
   - The Log shows `(unfinished)` and no text until the position is read, though bob is idle.
   - The line depends on ann's chain alone. With `down 0.0` before the handover, bob writes no copy
     to a healthy chain, and `read` and `read api` wait.
   - It can't be passed on: `kill bob` and `handover bob cy` exit with 2, since bob was idle.
2. **If a service's first position becomes junk, each read of it goes through the whole log before
   that.** A handover often causes this. After 100,000 `api` lines, `begin b 0 mail x`, `kill b`,
   `handover b c` and `read mail` read 100,002 positions to find one line. That follows the rule for
   junk in NOTES.md, and one such read is quick. But every read is kept, so 4,000 such services,
   read once each, took 5 seconds and 2.4 GB, and twice as many take four times that.
3. **A `begin` that has to wait loses its pause,** as NOTES.md says. `down 0.0`, `begin a 1 s x`,
   `up 0.0` and `resume a` finish the line, so a script that goes on to `kill a` rehearses an idle
   writer's death, and not a half-written entry.
4. **The direction marks U+200E, U+200F and U+061C are left out of printed TEXT, with no sign.**
   They turn up in Hebrew and Arabic text, so such a line won't match a search for what was typed.
   NOTES.md only says that control characters are printed as U+FFFD.

## 2027-01-09, at cd6de5c
**No bug found.** The code hasn't changed since the review above, so this one looked elsewhere.

### What was tried
- Every script of up to five steps that fit, from a small set of steps, on one and on two chains of
  two nodes: 297,000 scripts. Each then had its nodes brought up, its live writers resumed and its
  dead writers' lines handed over. Nothing waited after that, each line was in the log once, every
  kind of read found it, and no earlier row was contradicted.
- 61,000 short random runs, with up to 40 counter kills, 97% loss, 99% repeats, a delay of 1,500 or
  a patience of 30,000. Over 1,000 lasted more than 20,000 ticks, and none was taken for stuck.
  Their links, the nodes in each repair and the order of their incidents agreed with the log.
- Options at the ends of their ranges, given twice or written with `=`, and odd file names.
- A script sent a byte at a time, typed at a terminal, or replaced, removed or emptied while it was
  being read. Non-blocking pipes, closed input, a limit on the output's size, signals and locales.
  Each gave the whole report or a failing status.
- 34 large shapes, such as 65,536 chains, a chain of 100,000 nodes, 100,000 writers that wait or
  lose their positions, and 100,000 counter kills. None took over 4 seconds.

### For the owner to decide
The four points above still stand, and these add to them.

5. **A tab or a color code in TEXT is printed as U+FFFD,** as NOTES.md says. Both are common in
   lines pasted from a real log. `GET<tab>/x` is printed as `GET�/x`, so it won't match a search for
   the original, and no option prints a line as it was typed.
6. **A script whose lines end in CR alone is taken as one line, with no warning.** If it begins with
   a comment, no step is run, and the program prints `Steps: none` and `Broken rules: 0.` and exits
   with 0. Such files are rare, and only LF and CR LF are promised.
7. **Reads that print no lines can cost as much memory as any other** (see point 2). 100,000 appends
   and a read take 160 MB. With 100 reads that each end up waiting at the last position, they take
   1.5 GB. So they do with a `restart` and then 100 reads of services that have no lines.
