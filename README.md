# sharedlog

One ordered log with no leader, on a simulated network. A counter hands out positions, and each
writer puts its line on that position's chain of write-once storage nodes, from head to tail. A
reader that waits too long at a position offers junk to its head, and copies down whatever the head
then holds. That fills a hole or completes a half-written entry. Each entry links back to its
service's previous position, so that one service can be read without reading the whole log.

The command kills writers and the counter, delays, loses and repeats packets, and then prints the
log and every repair. Or it follows a script, to rehearse an incident of your own.

## Running it

    stet build
    tmp/main --seed 2 --lines 6 --writer-kills 2

```
Incidents
tick  what
   2  the counter is killed
  10  writer 0 loses position 3 to the seal
  10  the counter has sealed the heads, and resumes at 3
  11  the counter hands out position 3 again
  19  writer 2 is killed, with position 4 confirmed by 0 nodes
  26  writer 0 is killed, with position 3 confirmed by 2 nodes

Log
position  link  writer  service  line
       0     -       3  api      GET /orders/701 took 66 ms
       1     -       2  billing  invoice 964 paid
       2     1       1  billing  invoice 771 paid
       3     2       0  api      GET /orders/682 took 21 ms
       4                (junk)
       5     2       1  db       checkpoint wrote 663 pages

Repairs
tick  position  reader  what                        nodes written
  77         3       2  completed writer 0's entry  0.2
  80         4       3  filled with junk            1.0 1.1 1.2

Services, by their links
reader  lines  positions read  service
     2      2               4  api
     3      0               5  auth
     4      2               2  billing
     5      1               4  db

Positions: 5 with lines, 1 junk.
Confirmed lines: 4.
Lines cut short by a kill: 1 in the log, 1 lost.
Packets: 222 delivered, 7 lost, 1 repeated.
Ticks: 119.
Broken rules: 0.
```

Node `1.0` is the head of chain 1. `--help` lists the options, and the same ones give the same run.

    tmp/main --service billing    # only its lines, as its links find them
    tmp/main --lines 300 --writer-kills 60 --counter-kills 60 --loss 20 --patience 0

It exits with 0, or with 1 if the run broke a rule, 2 for a wrong option or script, and 3 if its
output was lost, even to a closed pipe. Each broken rule is also named on standard error.

The whole run is kept in memory: a million lines take about 2 GB and 13 seconds. A run that seems
stuck is copied, which can briefly double that, and running out of memory exits with 102. Each tick
visits every machine and packet, so extreme options are slow: `--delay 10000` takes minutes, and
20,000 writers with a line each take about 20 seconds.

## Rehearsing an incident
`--script FILE` takes a step from each line of a file, or of standard input if FILE is `-`. Only
`--chains` and `--chain-length` may go with it. Blank lines and those starting with `#` are skipped.
Lines end only at LF, and are trimmed, so CR LF works too. A line that still holds a CR is
malformed, even if it's a comment or the CR is in TEXT. So lines can't end in CR alone.

| Step | What happens |
|-|-|
| `append WRITER SERVICE TEXT` | A new or idle writer appends the line, taking another position whenever it loses one |
| `begin WRITER N SERVICE TEXT` | The same, but it pauses once it has a position and N nodes have confirmed it. N is less than the chain's length |
| `resume WRITER` | A paused or waiting writer goes on to the end |
| `kill WRITER` | It dies, and can't be named again, except as OLD in a `handover` |
| `handover OLD NEW` | NEW, a new or idle writer, takes the line of OLD, which was killed while paused or waiting, and appends it as its own. OLD can hand it over only once |
| `restart` | The counter restarts, and seals every head that's up. If any is down, it waits |
| `resume counter` | It tries the unsealed heads again |
| `down 1.2`, `up 1.2` | The node stops or starts answering. It keeps what it holds, and what's sent to it meanwhile is lost |
| `read`, `read SERVICE` | A new reader with no patience reads the whole log, or follows the service's links, repairing as it goes |

Writers and services are words of ASCII letters, digits, `-` and `_`, and no writer is `counter`.
TEXT is the rest of the line. The network is perfect. A machine that needs a down node, or a counter
that's still sealing, waits, and its step ends. A waiting reader never goes on, and lists no lines.

TEXT is printed as typed, with its tabs and the direction marks U+200E, U+200F and U+061C. Only
these characters are printed as U+FFFD:
- the other control characters, U+0000 to U+001F and U+007F to U+009F, such as a color code's escape
- the line and paragraph separators, U+2028 and U+2029
- the direction embeddings, overrides and isolates, U+202A to U+202E and U+2066 to U+2069
- U+10FE80 to U+10FEFF, private-use characters that Stet keeps for bytes that aren't UTF-8

If OLD's line has already reached the head of its chain, readers will complete it, so NEW doesn't
append it a second time. A row says where it is, and it stays there under OLD's name.

This is test/night.txt, and what `tmp/main --script test/night.txt` prints:

```
# Two writers die, and a reader clears up after them.
append ann api GET /orders took 9 ms
begin bob 1 db checkpoint #7 done
kill bob
begin cy 0 api GET /cart took 4 ms
kill cy

append ann api GET /orders took 9 ms
read
read api
read mail
```

```
Steps
step  what
   2  writer ann wins position 0
   3  writer bob pauses at position 1
   5  writer cy pauses at position 2
   8  writer ann wins position 3
   9  position 1: completed writer bob's entry on 1.1 1.2
   9  position 2: filled with junk on 2.0 2.1 2.2
   9  found 0 api GET /orders took 9 ms
   9  found 1 db checkpoint #7 done
   9  found 3 api GET /orders took 9 ms
   9  positions read: 4
  10  found 0 api GET /orders took 9 ms
  10  found 3 api GET /orders took 9 ms
  10  positions read: 4
  11  positions read: 0

Log
position  link  writer  service  line
       0     -     ann  api      GET /orders took 9 ms
       1     -     bob  db       checkpoint #7 done
       2                (junk)
       3     2     ann  api      GET /orders took 9 ms

Broken rules: 0.
```

A position whose tail is empty is printed as `(unfinished)`. The first step that's malformed or
doesn't fit is named on standard error as `line N`, and there's no report. 100,000 appends and a
read take about a second, and a million about 9 seconds and 1.6 GB. 100,000 handovers and a read
take about a second too, and a million about 14 seconds and 3.6 GB. Memory grows with the script,
the log and the report, and not with what the reads pass over: 100 reads that each go through
100,000 positions to find one line take about 3 seconds and 160 MB.

## What's proved
These hold for any number of machines, whichever packets are lost, repeated or late, whichever
writers or readers stop, and however often the counter restarts. So they hold for any script too.
src/guarantees.stet states them.

- A position that has been read never changes, and all readers read the same thing there.
- No node holds anything but what the head of the chain holds, and by the time that a position has
  been read, the whole chain holds it.
- A chain's nodes are all different, and position p is on chain p mod the number of chains. This
  claim is in src/log.stet.
- No two writers are told that they won the same position, and whoever reads a position that a
  writer won finds that writer's line.
- No line is stored at two positions. Text that's appended again counts as another line, even if a
  handover does it, so handovers have a rule of their own below.
- Every link leads backward, and skips no line of its service. The counter never says that a service
  ends before one of its lines.
- Once a reader has finished a pass over the log, it has found all the lines that it's after in that
  part, and no others. It reads no position twice, and lists each line once, in the log's order.
- Every stored line is one that its writer was given, with the same service and text. A writer's
  lines are in the order that it was given them, and once it's idle, they're all in the log.

These are proved of each packet that's delivered.

- A reader that hears that the tail is empty starts a repair if its patience has run out. No node
  refuses junk, and a repair moves on whenever the next node says what it holds. A counter that has
  finished sealing answers every client.
- A run without a script records a repair exactly if a reader gave a node a value that it lacked,
  with the right reader, node, position and value. It records each position that a writer gives up,
  once, with the true reason and winner, and records no other as lost.

These are proved of each step of a script.

- A step changes no writer but the live one that it names, and nothing that an earlier read saw or
  found. Only `restart` and `resume counter` restart the counter or get on with its sealing. `kill`,
  `down` and `up` change no machine, and no step leaves a packet in flight or a reader behind.
- All that a read saw is kept on record, whether it finished or waited, and after every later step
  each position's whole chain still holds what was seen there.
- From a node's `down` until its `up`, no packet is delivered to it, and it stays exactly as it was.
- A step is recorded as waiting only for a node that's down, or a counter that was already sealing.
  So with every node up and the counter serving, none is, whichever writers are paused or dead.
- A handover never puts a line in the log twice. Only a dead writer's unfinished line is handed
  over, and only once. If it hasn't reached a head, OLD's copy never will, and NEW is given the same
  service and text to append. If it has, nothing is appended, and it still counts as OLD's line, so
  it may stay half-written until it's read.
- A read that finishes has found each line that it's after and that had reached a head by then, once
  and in the log's order, and no others. So it finds a line that was handed over, if the writer that
  took it was idle again before the read.

These are proved of the text that comes in and goes out.

- No line of a script is accepted, even as a comment, if it has more than white space on both sides
  of a CR. Splitting the script into lines is only tested.
- Each character of a table's cell is printed, in order, as itself or as U+FFFD, and none as a line
  break. Which ones are replaced, and that a line's whole text gets into its cell, are only tested.

## Where the proofs stop
- **They don't say that anything gets done.** That a dead writer blocks nobody, so that readers get
  to the end and the other writers finish, is tested, and checked in every run.
- **They don't say that a script's step does what it asks.** That it ends is checked in every run.
  The rest is only tested: parsing it, accepting it exactly if it fits, pausing in the right place,
  and that `kill` kills the writer and `handover` starts a handover.
- **They don't say that links save any reading.** A link to the position just before would satisfy
  them. That it leads to its service's previous position is only tested.
- **They don't cover the rest of what's printed.** The report's rows, its totals and the exit
  statuses are only tested. So is recording any event that isn't named above. In a script, that
  includes the repairs, the positions won, lost and read, and the position at which a handover says
  that its line already is.
- **They don't limit memory.** That reads take little of it is only tested.
- **They assume that storage nodes keep what they hold,** that the counter keeps the number of its
  restarts, and that no packet is forged or damaged. They don't rule out a panic.

## What's checked in every run
A run ends when all is done, or when it's stuck, which breaks rule 6 of NOTES.md. It's then audited
against the other rules there. The audit sees the nodes as they ended up, and all that was ever
read or confirmed. The audit and the check for a stuck run are themselves only tested.

The check catches a run in which no line gets finished. Once the writers are done, it catches one in
which the readers get nowhere, or in which new positions keep being handed out.

A script's run is audited against rules 1 to 5 and 7, but may leave chains half-written and machines
paused or waiting. Whatever a read saw has to be there at the end, even if the read waited. Each
finished read has to have found its lines, as far as the log went then. A dead writer's copy of a
line that was handed over has to be where the handover said, or nowhere if it was appended again. A
step that neither ends nor waits is stopped, and breaks rule 6.

## What's tested
The tests use scripted failures, generated settings and generated orders of steps. Each table of the
report is compared with the record, and the recorded kills and restarts with the machines. The
scripts in test/ run the built program on 100,000 lines, check its incidents, repairs and totals
against the log that it prints, and take its output away.

Generated scripts are compared, row by row, with the plain model in src/model.tests, and
test/large_script.sh rehearses 100,000 lines and 100,000 handovers. Other tests print every Unicode
character, mix line endings, and measure what a rehearsal holds after many reads. test/many_reads.sh
runs such reads at full size, and slow/memory.sh, which is run by hand, checks their peak memory.

## Where things are
| In src/ | What it has |
|-|-|
| storage, counter, writer, reader | The rules that each kind of machine follows |
| chain_write, lookup, timer | Writing a chain, reading or repairing a position, and sending again |
| log, messages | Entries, links, chains and packets |
| cluster | All the machines, and the steps that they can take |
| agreement, once, links, rounds, order, record, isolation, handover, catch_up, guarantees | The proofs |
| simulator, workload | A random run |
| script, rehearsal, network | A script's steps, running them, and the network that they run on |
| reads | What a script keeps of its reads |
| settings, audit, report, columns, names, main | The command |
