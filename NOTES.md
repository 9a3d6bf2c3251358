# Notes

## Open questions about the spec
None.

## Rules that must always hold
1. A position that has been read, as an entry or as junk, never changes, and every reader reads the
   same thing there.
2. A half-written entry is completed from the head of its chain: no node ever holds anything but
   what the head holds.
3. Only one writer wins a position, even if the counter hands it out twice, and a line that a writer
   was told is in the log is what readers find there.
4. No line is in the log twice. A line that has been handed over is still the same line.
5. A read that finishes finds all the lines that it's after, and no others, whether it reads the
   whole log or follows a service's links. That includes a line that was handed over, once the
   writer that took it is idle again.
6. A dead writer blocks nobody: readers get to the end of the log, and the other writers finish. In
   a script, that means that no step waits while every node is up and the counter is serving,
   whichever writers are paused or dead. What a script leaves unfinished breaks no rule.
7. The log has only lines that writers were given, with the same service and text, even after a
   handover. A writer's lines are there in the order that it was given them.
8. A script's step moves only the writer, reader or counter that it's about, and a down node answers
   nothing and gains nothing.
9. No character of a line's text is ever left out of the report. Each is printed as itself or as
   U+FFFD, and none can start a new row.
10. No step is ever skipped, or taken for text, because a CR came before it.

## Other rules
- A restarted counter doesn't know whose lines came before it, so each service's first link points
  to the position just before where it resumed. From junk or another service's line, a reader goes
  back one position at a time. A quiet service is therefore slower to read after a restart.
- A position that's handed out in a packet that's lost, or for a request that's repeated, leaves a
  hole, which becomes junk like any other.
- In a random run, a new writer takes a killed one's place, but not its line. That line is in the
  log if it reached the head in time, and is lost if not.
- A random run takes no node down, and chains are never rearranged.
- A repair has a row for each reader whose write gave a node a value that it lacked, and no other.
- A random run that gets nowhere for 10,000 ticks beyond `--patience` is tried, as a copy, on a
  perfect network. If the copy gets nowhere either, the run is stopped, printed as it stands and
  counted as breaking rule 6. Once the last line is done, a run that hands out more positions is
  getting nowhere, and its copy has to finish. A run that's only slow is never stopped, however long
  it takes.
- Packets for a dead machine are counted as lost. A repeated packet may be repeated again, so at
  `--repeats 99` each one can arrive a hundred times.
- `--writer-kills` can't be more than `--lines`, even when it's left at its default of 4.
- If a rule was broken and output was lost too, the exit status is 3, and the rule is still named.
- A random run's lines are for four services: api, auth, billing and db.

## Other rules for scripts
- An option that can't go with `--script` is refused even at its default.
- Words are separated, and lines trimmed, by ASCII white space, so a step or a comment may be
  indented. A byte-order mark is accepted. A step that isn't UTF-8 is malformed.
- Names are case-sensitive, and a service may be called `counter`. An idle writer may be killed.
- A `begin` that has to wait before its pause loses the pause, since `resume` goes on to the end.
- `handover` goes by what OLD had been told: its line is at the head once any node has confirmed it.
  So the step asks no node about that, and doesn't wait for OLD's chain. A line that's typed again
  is another line, even with the same text.
- `up` wakes nobody. A `restart` of a counter that's still sealing begins again, with every head.
- If a step has to be stopped, that breaks rule 6, and the later steps are left out.
- A broken rule names a reader by its number, counting the script's reads from 0.
- If a position doesn't hold what it was read as, its first reader is named for all that read the
  same there. Each reader that read something else there is checked and named separately.
