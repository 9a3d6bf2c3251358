// Whole scripts, each with the report that the real main prints for it.
import server/scenarios
import ./main { expect_report }

test "an empty script has an empty report" with scenarios {
  expect_report(each("", "\n# Nothing yet.\n"), "Steps: none\n\nLog: none\n\nBroken rules: 0.\n")
}

test "a script may leave positions unfinished" with scenarios {
  script = """
    begin ann 1 api one
    append bob api two
    down 2.2
    append bob db three

    """
  report = """
    Steps
    step  what
       1  writer ann pauses at position 0
       2  writer bob wins position 1
       4  writer bob waits for node 2.2

    Log
    position  link  writer  service       line
           0                (unfinished)
           1     0     bob  api           two
           2                (unfinished)

    Broken rules: 0.

    """
  expect_report(script, report)
}

test "a writer may have to wait before its pause, or after it" with scenarios {
  script = """
    down 0.0
    begin ann 1 api one
    up 0.0
    resume ann
    down 1.1
    begin bob 1 db two
    resume bob
    up 1.1
    read

    """
  report = """
    Steps
    step  what
       2  writer ann waits for node 0.0
       4  writer ann wins position 0
       6  writer bob pauses at position 1
       7  writer bob waits for node 1.1
       9  position 1: completed writer bob's entry on 1.1 1.2
       9  found 0 api one
       9  found 1 db two
       9  positions read: 2

    Log
    position  link  writer  service  line
           0     -     ann  api      one
           1     -     bob  db       two

    Broken rules: 0.

    """
  expect_report(script, report)
}

test "names are case-sensitive, and a service may be called counter" with scenarios {
  script = """
    \u{feff}append ann counter one
    begin Ann 0 Counter two
    kill ann
    read Counter
    resume Ann
      read counter

    """
  report = """
    Steps
    step  what
       1  writer ann wins position 0
       2  writer Ann pauses at position 1
       4  position 1: filled with junk on 0.0
       4  positions read: 2
       5  writer Ann loses position 1 to junk
       5  writer Ann wins position 2
       6  found 0 counter one
       6  positions read: 1

    Log
    position  link  writer  service  line
           0     -     ann  counter  one
           1                (junk)
           2     1     Ann  Counter  two

    Broken rules: 0.

    """
  expect_report(script, report, "--chains 1 --chain-length 1")
}

// Reads and their repairs.

test "a reader overtakes two slow writers" with scenarios {
  script = """
    begin ann 0 api slow one
    begin bob 2 api slow two
    read api
    resume ann
    resume bob
    read

    """
  report = """
    Steps
    step  what
       1  writer ann pauses at position 0
       2  writer bob pauses at position 1
       3  position 1: completed writer bob's entry on 1.2
       3  position 0: filled with junk on 0.0 0.1 0.2
       3  found 1 api slow two
       3  positions read: 2
       4  writer ann loses position 0 to junk
       4  writer ann wins position 2
       5  writer bob wins position 1
       6  found 1 api slow two
       6  found 2 api slow one
       6  positions read: 3

    Log
    position  link  writer  service  line
           0                (junk)
           1     0     bob  api      slow two
           2     1     ann  api      slow one

    Broken rules: 0.

    """
  expect_report(script, report)
}

test "nodes go down in the middle of repairs" with scenarios {
  script = """
    append ann api one
    begin bob 0 api two
    down 0.0
    down 1.1
    read
    append cy db three
    append dee db four
    up 1.1
    read
    up 0.0
    down 2.2
    read db

    """
  report = """
    Steps
    step  what
       1  writer ann wins position 0
       2  writer bob pauses at position 1
       5  position 1: filled with junk on 1.0
       5  the reader waits for node 1.1
       6  writer cy wins position 2
       7  writer dee waits for node 0.0
       9  position 1: completed the junk on 1.1 1.2
       9  the reader waits for node 0.0
      12  position 3: filled with junk on 0.0 0.1 0.2
      12  the reader waits for node 2.2

    Log
    position  link  writer  service  line
           0     -     ann  api      one
           1                (junk)
           2     -      cy  db       three
           3                (junk)

    Broken rules: 0.

    """
  expect_report(script, report)
}

test "reads go the same way whatever earlier ones have passed over" with scenarios {
  script = """
    append ann mail one
    append ann api two
    begin bob 0 db three
    kill bob
    handover bob cy
    read db
    restart
    read mail
    read auth
    begin dee 0 api four
    down 1.0
    read
    read
    up 1.0
    read api
    resume dee
    read api

    """
  report = """
    Steps
    step  what
       1  writer ann wins position 0
       2  writer ann wins position 1
       3  writer bob pauses at position 2
       5  writer cy takes over writer bob's line
       5  writer cy wins position 3
       6  position 2: filled with junk on 2.0 2.1 2.2
       6  found 3 db three
       6  positions read: 4
       7  the counter has sealed the heads, and resumes at 4
       8  found 0 mail one
       8  positions read: 4
       9  positions read: 4
      10  writer dee pauses at position 4
      12  the reader waits for node 1.0
      13  the reader waits for node 1.0
      15  position 4: filled with junk on 1.0 1.1 1.2
      15  found 1 api two
      15  positions read: 4
      16  writer dee loses position 4 to junk
      16  writer dee wins position 5
      17  found 1 api two
      17  found 5 api four
      17  positions read: 5

    Log
    position  link  writer  service  line
           0     -     ann  mail     one
           1     -     ann  api      two
           2                (junk)
           3     2      cy  db       three
           4                (junk)
           5     4     dee  api      four

    Broken rules: 0.

    """
  expect_report(script, report)
}

// Restarts of the counter.

test "a restarted counter repeats the positions of paused writers" with scenarios {
  script = """
    append ann db first
    begin bob 0 api second
    begin cy 0 api third
    restart
    append dee mail fourth
    resume bob
    resume cy
    read api

    """
  report = """
    Steps
    step  what
       1  writer ann wins position 0
       2  writer bob pauses at position 1
       3  writer cy pauses at position 2
       4  the counter has sealed the heads, and resumes at 1
       5  the counter hands out position 1 again
       5  writer dee wins position 1
       6  writer bob loses position 1 to writer dee
       6  the counter hands out position 2 again
       6  writer bob wins position 2
       7  writer cy loses position 2 to writer bob
       7  writer cy wins position 3
       8  found 2 api second
       8  found 3 api third
       8  positions read: 3

    Log
    position  link  writer  service  line
           0     -     ann  db       first
           1     0     dee  mail     fourth
           2     0     bob  api      second
           3     2      cy  api      third

    Broken rules: 0.

    """
  expect_report(script, report, "--chains 2 --chain-length 2")
}

test "everyone waits for a counter that's still sealing" with scenarios {
  script = """
    begin ann 0 api one
    begin bob 0 api two
    down 1.0
    down 2.0
    restart
    append cy db three
    read
    resume ann
    up 1.0
    resume bob
    resume counter
    up 2.0
    resume counter
    resume ann
    resume cy

    """
  report = """
    Steps
    step  what
       1  writer ann pauses at position 0
       2  writer bob pauses at position 1
       5  the counter waits for node 1.0
       6  writer cy waits for the counter
       7  the reader waits for the counter
       8  writer ann loses position 0 to the seal
       8  writer ann waits for the counter
      10  writer bob wins position 1
      11  the counter waits for node 2.0
      13  the counter has sealed the heads, and resumes at 2
      14  writer ann wins position 2
      15  writer cy wins position 3

    Log
    position  link  writer  service       line
           0                (unfinished)
           1     0     bob  api           two
           2     1     ann  api           one
           3     1      cy  db            three

    Broken rules: 0.

    """
  expect_report(script, report)
}

test "a restart of a counter that's still sealing begins again" with scenarios {
  script = """
    append ann api one
    down 1.0
    restart
    append bob api two
    up 1.0
    down 0.0
    restart
    up 0.0
    read
    resume counter
    resume bob
    read api

    """
  report = """
    Steps
    step  what
       1  writer ann wins position 0
       3  the counter waits for node 1.0
       4  writer bob waits for the counter
       7  the counter waits for node 0.0
       9  the reader waits for the counter
      10  the counter has sealed the heads, and resumes at 1
      11  writer bob wins position 1
      12  found 0 api one
      12  found 1 api two
      12  positions read: 2

    Log
    position  link  writer  service  line
           0     -     ann  api      one
           1     0     bob  api      two

    Broken rules: 0.

    """
  expect_report(script, report)
}

// Handovers.

test "a standby appends a killed writer's line" with scenarios {
  script = """
    append cy api GET /orders took 9 ms
    begin ann 0 billing invoice 7 paid
    kill ann
    handover ann bob
    read

    """
  report = """
    Steps
    step  what
       1  writer cy wins position 0
       2  writer ann pauses at position 1
       4  writer bob takes over writer ann's line
       4  writer bob wins position 2
       5  position 1: filled with junk on 1.0 1.1 1.2
       5  found 0 api GET /orders took 9 ms
       5  found 2 billing invoice 7 paid
       5  positions read: 3

    Log
    position  link  writer  service  line
           0     -      cy  api      GET /orders took 9 ms
           1                (junk)
           2     1     bob  billing  invoice 7 paid

    Broken rules: 0.

    """
  expect_report(script, report)
}

test "a line that's handed over keeps its text, and one that's typed again is another line"
    with scenarios {
  script = """
    append bob api one
    begin ann 0 api two  # as typed
    kill ann
    read api
    handover ann bob
    append bob api two  # as typed
    read api

    """
  report = """
    Steps
    step  what
       1  writer bob wins position 0
       2  writer ann pauses at position 1
       4  position 1: filled with junk on 1.0 1.1 1.2
       4  found 0 api one
       4  positions read: 2
       5  writer bob takes over writer ann's line
       5  writer bob wins position 2
       6  writer bob wins position 3
       7  found 0 api one
       7  found 2 api two  # as typed
       7  found 3 api two  # as typed
       7  positions read: 4

    Log
    position  link  writer  service  line
           0     -     bob  api      one
           1                (junk)
           2     1     bob  api      two  # as typed
           3     2     bob  api      two  # as typed

    Broken rules: 0.

    """
  expect_report(script, report)
}

test "a line is handed on again if the standby is killed too" with scenarios {
  script = """
    down 1.0
    restart
    append ann db checkpoint done
    kill ann
    handover ann bob
    kill bob
    up 1.0
    resume counter
    handover bob cy
    read db

    """
  report = """
    Steps
    step  what
       2  the counter waits for node 1.0
       3  writer ann waits for the counter
       5  writer bob takes over writer ann's line
       5  writer bob waits for the counter
       8  the counter has sealed the heads, and resumes at 0
       9  writer cy takes over writer bob's line
       9  writer cy wins position 0
      10  found 0 db checkpoint done
      10  positions read: 1

    Log
    position  link  writer  service  line
           0     -      cy  db       checkpoint done

    Broken rules: 0.

    """
  expect_report(script, report, "--chains 2 --chain-length 2")
}

test "a standby takes over two lines, and is resumed" with scenarios {
  script = """
    begin ann 0 api first
    begin bob 0 db second
    kill ann
    kill bob
    restart
    handover bob cy
    down 1.1
    handover ann cy
    up 1.1
    resume cy
    read

    """
  report = """
    Steps
    step  what
       1  writer ann pauses at position 0
       2  writer bob pauses at position 1
       5  the counter has sealed the heads, and resumes at 0
       6  writer cy takes over writer bob's line
       6  the counter hands out position 0 again
       6  writer cy wins position 0
       8  writer cy takes over writer ann's line
       8  the counter hands out position 1 again
       8  writer cy waits for node 1.1
      10  writer cy wins position 1
      11  found 0 db second
      11  found 1 api first
      11  positions read: 2

    Log
    position  link  writer  service  line
           0     -      cy  db       second
           1     -      cy  api      first

    Broken rules: 0.

    """
  expect_report(script, report)
}

test "a line that's handed over from a head is in the log once" with scenarios {
  script = """
    begin ann 1 api one
    kill ann
    handover ann bob
    append bob api two
    read api

    """
  report = """
    Steps
    step  what
       1  writer ann pauses at position 0
       3  writer bob takes over writer ann's line
       3  the line is already at position 0, so writer bob doesn't append it again
       4  writer bob wins position 1
       5  position 0: completed writer ann's entry on 0.1 0.2
       5  found 0 api one
       5  found 1 api two
       5  positions read: 2

    Log
    position  link  writer  service  line
           0     -     ann  api      one
           1     0     bob  api      two

    Broken rules: 0.

    """
  expect_report(script, report)
}

test "a handover doesn't wait for the head that has its line" with scenarios {
  script = """
    begin ann 1 api one
    kill ann
    down 0.0
    handover ann bob
    read api
    append bob db two
    up 0.0
    read

    """
  report = """
    Steps
    step  what
       1  writer ann pauses at position 0
       4  writer bob takes over writer ann's line
       4  the line is already at position 0, so writer bob doesn't append it again
       5  the reader waits for node 0.0
       6  writer bob wins position 1
       8  position 0: completed writer ann's entry on 0.1 0.2
       8  found 0 api one
       8  found 1 db two
       8  positions read: 2

    Log
    position  link  writer  service  line
           0     -     ann  api      one
           1     -     bob  db       two

    Broken rules: 0.

    """
  expect_report(script, report)
}
