# sharedlog

This program simulates a log that many writers share without sending their lines through a leader.
It's for an operations team that wants to see how such a log comes through failures. It kills
writers and the counter, delays, loses and repeats packets, and then prints the log and every
repair. It can also follow a script, to rehearse an incident of your own.

## How the log works
A *counter* hands out numbered *positions*. Each position is kept on a short *chain* of storage
nodes: position p is on chain p mod the number of chains, and no node is in two chains. A node keeps
the first value that it accepts for a position. A *writer* asks the counter for a position, and puts
its line on each node of that chain in turn, from the *head* to the *tail*. If the head already
holds something else, the writer has lost the position, and asks for another.

A *reader* looks at each position's tail. It can't tell a slow writer from a dead one, so it waits
only so long for an empty tail to be filled. That time is its *patience*. Then it repairs the
position: it offers *junk* to the head, and copies down whatever the head then holds. That fills a
hole or completes a half-written entry, so a dead writer blocks nobody.

Each line belongs to a service, and its entry has a *link* back to that service's previous position.
So one service can be read without reading the whole log.

When the counter is killed, it keeps only the number of its restarts. Before it answers anyone
again, it *seals* every head, which from then on refuses entries whose positions were handed out
before the restart. It resumes after the last position that any head holds. So it may hand out a
position a second time, and the seal keeps the first holder from winning it.

## Running a simulation
Build the program, and then run six made-up lines, of which two have their writers killed:

    stet build
    tmp/main --seed 2 --lines 6 --writer-kills 2

```
Incidents
tick  what
   2  the counter is killed
  10  writer 0 loses position 3 to the seal
  10  the counter has sealed the heads, and resumes at 3
  11  the counter hands out position 3 again
  19  writer 2 is killed, with position 4 confirmed by 0 nodes
  26  writer 0 is killed, with position 3 confirmed by 2 nodes

Log
position  link  writer  service  line
       0     -       3  api      GET /orders/701 took 66 ms
       1     -       2  billing  invoice 964 paid
       2     1       1  billing  invoice 771 paid
       3     2       0  api      GET /orders/682 took 21 ms
       4                (junk)
       5     2       1  db       checkpoint wrote 663 pages

Repairs
tick  position  reader  what                        nodes written
  77         3       2  completed writer 0's entry  0.2
  80         4       3  filled with junk            1.0 1.1 1.2

Services, by their links
reader  lines  positions read  service
     2      2               4  api
     3      0               5  auth
     4      2               2  billing
     5      1               4  db

Positions: 5 with lines, 1 junk.
Confirmed lines: 4.
Lines cut short by a kill: 1 in the log, 1 lost.
Packets: 222 delivered, 7 lost, 1 repeated.
Ticks: 119.
Broken rules: 0.
```

Time is counted in ticks, and node `1.0` is the head of chain 1. Here writer 2 died before it wrote
position 4, so a reader filled that with junk. Writer 0 died partway down the chain of position 3,
so a reader completed its entry.

`--help` lists the options, and the same ones always give the same run. The first command below
prints only one service's lines, as its links find them, and the second makes a stormy run.

    tmp/main --service billing
    tmp/main --lines 300 --writer-kills 60 --counter-kills 60 --loss 20 --patience 0

The program exits with 0, or with 1 if the run broke a rule, 2 for a wrong option or script, and 3
if its output was lost, even to a closed pipe. Each broken rule is also named on standard error.
NOTES.md lists the rules.

## Rehearsing an incident
`--script FILE` takes a step from each line of a file, or of standard input if FILE is `-`. Only
`--chains` and `--chain-length` may go with it. Blank lines and those starting with `#` are skipped.
Lines end only at LF, and are trimmed, so CR LF works too. A line that still holds a CR is
malformed, even if it's a comment or the CR is in TEXT. So lines can't end in CR alone.

| Step | What happens |
|-|-|
| `append WRITER SERVICE TEXT` | A new or idle writer appends the line, taking another position whenever it loses one |
| `begin WRITER N SERVICE TEXT` | The same, but it pauses once it has a position and N nodes have confirmed it. N is less than the chain's length |
| `resume WRITER` | A paused or waiting writer goes on to the end |
| `kill WRITER` | It dies, and can't be named again, except as OLD in a `handover` |
| `handover OLD NEW` | NEW, a new or idle writer, takes the line of OLD, which was killed while paused or waiting, and appends it as its own. OLD can hand it over only once |
| `restart` | The counter restarts, and seals every head that's up. If any is down, it waits |
| `resume counter` | It tries the unsealed heads again |
| `down 1.2`, `up 1.2` | The node stops or starts answering. It keeps what it holds, and what's sent to it meanwhile is lost |
| `read`, `read SERVICE` | A new reader with no patience reads the whole log, or follows the service's links, repairing as it goes |

Writers and services are words of ASCII letters, digits, `-` and `_`, and no writer is `counter`.
TEXT is the rest of the line. The network is perfect. A machine that needs a down node, or a counter
that's still sealing, waits, and its step ends. A waiting reader never goes on, and lists no lines.

TEXT is printed as typed, with its tabs and the direction marks U+200E, U+200F and U+061C. Only
these characters are printed as U+FFFD:
- the other control characters, U+0000 to U+001F and U+007F to U+009F, such as a color code's escape
- the line and paragraph separators, U+2028 and U+2029
- the direction embeddings, overrides and isolates, U+202A to U+202E and U+2066 to U+2069
- U+10FE80 to U+10FEFF, private-use characters that Stet keeps for bytes that aren't UTF-8

If OLD's line has already reached the head of its chain, readers will complete it, so NEW doesn't
append it a second time. A row says where it is, and it stays there under OLD's name.

This is test/night.txt, and what `tmp/main --script test/night.txt` prints:

```
# Two writers die, and a reader clears up after them.
append ann api GET /orders took 9 ms
begin bob 1 db checkpoint #7 done
kill bob
begin cy 0 api GET /cart took 4 ms
kill cy

append ann api GET /orders took 9 ms
read
read api
read mail
```

```
Steps
step  what
   2  writer ann wins position 0
   3  writer bob pauses at position 1
   5  writer cy pauses at position 2
   8  writer ann wins position 3
   9  position 1: completed writer bob's entry on 1.1 1.2
   9  position 2: filled with junk on 2.0 2.1 2.2
   9  found 0 api GET /orders took 9 ms
   9  found 1 db checkpoint #7 done
   9  found 3 api GET /orders took 9 ms
   9  positions read: 4
  10  found 0 api GET /orders took 9 ms
  10  found 3 api GET /orders took 9 ms
  10  positions read: 4
  11  positions read: 0

Log
position  link  writer  service  line
       0     -     ann  api      GET /orders took 9 ms
       1     -     bob  db       checkpoint #7 done
       2                (junk)
       3     2     ann  api      GET /orders took 9 ms

Broken rules: 0.
```

A position whose tail is empty is printed as `(unfinished)`. The first step that's malformed or
doesn't fit is named on standard error as `line N`, and there's no report.

## Time and memory
A random run is kept in memory: a million lines take about 2 GB and 13 seconds. A run that seems
stuck is copied, which can briefly double that, and running out of memory exits with 102. Each tick
visits every machine and packet, so extreme options are slow: `--delay 10000` takes minutes, and
20,000 writers with a line each take about 20 seconds.

In a script, 100,000 appends and a read take about a second, and a million about 9 seconds and
1.6 GB. 100,000 handovers and a read take about a second too, and a million about 14 seconds and
3.6 GB. Memory grows with the script, the log and the report, and not with what the reads pass over:
100 reads that each go through 100,000 positions to find one line take about 3 seconds and 160 MB.

## What is proved, and what is only tested
In short, it's proved that the log keeps the lines that it holds, once each, and that a read which
finishes finds them. That writers and readers do finish is only tested, and so is most of the
report.

The proofs hold for any number of machines, whichever packets are lost, repeated or late, whichever
writers or readers stop, and however often the counter restarts. So they hold for any script too.
They assume that storage nodes keep what they hold, that the counter keeps the number of its
restarts, and that no packet is forged or damaged. They don't rule out a panic, or limit memory.

**What the log holds.** All of these are proved.
- A position that has been read never changes, and all readers read the same thing there.
- No node holds anything but what the head of the chain holds, and by the time that a position has
  been read, the whole chain holds it.
- A chain's nodes are all different, and position p is on chain p mod the number of chains.
- No two writers are told that they won the same position, and whoever reads a position that a
  writer won finds that writer's line.
- No line is stored at two positions. Text that's appended again counts as another line here, so
  handovers have a proof of their own below.
- Every stored line is one that its writer was given, with the same service and text. A writer's
  lines are in the order that it was given them, and once it's idle, they're all in the log.

**What readers find.**
- It's proved that once a reader has finished a pass over the log, it has found all the lines that
  it's after in that part, and no others. It reads no position twice, and lists each line once, in
  the log's order.
- It's proved that every link leads backward and skips no line of its service, and that the counter
  never says that a service ends before one of its lines.
- That links save any reading is only tested. A link to the position just before would satisfy the
  proofs.

**That a dead writer blocks nobody.**
- Single moves are proved. A reader that hears that the tail is empty starts a repair if its
  patience has run out. No node refuses junk, and a repair moves on whenever the next node says what
  it holds. A counter that has finished sealing answers every client.
- It's proved that a script's step is recorded as waiting only for a node that's down, or a counter
  that was already sealing. So with every node up and the counter serving, none is, whichever
  writers are paused or dead.
- That readers get to the end, that the other writers finish and that a script's step ends are only
  tested, and checked in every run.

**What a script's step does.**
- It's proved that a step changes no writer but the live one that it names, and nothing that an
  earlier read saw or found. Only `restart` and `resume counter` restart the counter or get on with
  its sealing. `kill`, `down` and `up` change no machine, and no step leaves a packet in flight or a
  reader behind.
- It's proved that from a node's `down` until its `up`, no packet is delivered to it, and it stays
  exactly as it was.
- It's proved that a handover never puts a line in the log twice. Only a dead writer's unfinished
  line is handed over, and only once. If it hasn't reached a head, OLD's copy never will, and NEW is
  given the same service and text to append. If it has, nothing is appended, and it still counts as
  OLD's line, so it may stay half-written until it's read.
- It's proved that a read that finishes has found each line that it's after and that had reached a
  head by then, once and in the log's order, and no others. So it finds a line that was handed over,
  if the writer that took it was idle again before the read.
- It's proved that all that a read saw is kept on record, whether it finished or waited, and that
  after every later step each position's whole chain still holds what was seen there. That reads
  take little memory is only tested.
- It's proved that no line of a script is accepted, even as a comment, if it has more than white
  space on both sides of a CR. Splitting the script into lines is only tested.
- That a step does what it asks is only tested. That covers parsing it, accepting it exactly if it
  fits, pausing in the right place, and that `kill` kills the writer and `handover` starts a
  handover.

**What's printed.**
- It's proved that a random run records a repair exactly if a reader gave a node a value that it
  lacked, with the right reader, node, position and value. It records each position that a writer
  gives up, once, with the true reason and winner, and records no other as lost.
- It's proved that each character of a table's cell is printed, in order, as itself or as U+FFFD,
  and none as a line break. Which ones are replaced, and that a line's whole text gets into its
  cell, are only tested.
- The report's rows, its totals and the exit statuses are only tested, and so is recording any other
  event. In a script, that includes the repairs, the positions won, lost and read, and the position
  at which a handover says that its line already is.

**What every run checks.** These checks are themselves only tested.
- A random run is stopped as stuck if no line gets finished. Once the writers are done, it's stopped
  if the readers get nowhere, or if new positions keep being handed out. A script is stopped at a
  step that neither ends nor waits. Each counts as a broken rule.
- An audit then compares the nodes, as they ended up, with all that was ever read or confirmed, even
  by a read that waited. It checks that each chain agrees with its head, that each writer's lines
  are its own, once each and in order, and that readers found their lines.
- A script may leave chains half-written and machines paused or waiting, so each finished read only
  has to have found its lines as far as the log went then. A dead writer's copy of a line that was
  handed over has to be where the handover said, or nowhere if it was appended again.

**How the rest is tested.** `stet prove` checks the proofs, and `stet test --scripts` runs the
tests.
- The tests use scripted failures, generated settings and generated orders of steps. They compare
  each table of the report with the record, the recorded kills and restarts with the machines, and
  generated scripts, row by row, with the plain model in src/model.tests. Others print every Unicode
  character, mix line endings, and measure what a rehearsal holds after many reads.
- The scripts in test/ run the built program on 100,000 lines, 100,000 handovers and many long
  reads. They check its incidents, repairs and totals against the log that it prints, and take its
  output away. slow/memory.sh, which is run by hand, checks the peak memory of those reads.

## Where things are
| In src/ | What it has |
|-|-|
| log, messages | Entries, links, chains and packets |
| storage, counter, writer, reader | The rules that each kind of machine follows |
| chain_write, lookup, timer | Writing a chain, reading or repairing a position, and sending again |
| cluster | All the machines, and the steps that they can take |
| simulator, workload, history | A random run, its made-up lines and its record |
| script, rehearsal, roster | A script's steps, whether each one fits, and its writers' names and fates |
| driver, network | Running the machines for a script, and the network that they run on |
| notebook, reads, transcript | Taking a script's notes, what's kept of its reads, and its record |
| end_state, incidents, names | What the two kinds of record share |
| audit, report, columns | Checking a record, and printing it |
| main, command_line, settings | The command and its options |
| guarantees | The proofs of what the log holds and what readers find. The other claims are on the code that they're about |
| terms/ | The terms that claims are written in. Nothing there runs |

A module's tests are beside it, in a .tests file. script_reports.tests and script_text.tests run
whole scripts, and samples.tests has the helpers that tests share.
