Incidents
tick  what
  16  writer 1 is killed, with position 2 confirmed by 0 nodes
  35  writer 3 loses position 4 to junk
  47  the counter is killed
  52  the counter is killed
  82  the counter has sealed the heads, and resumes at 7
  85  the counter hands out position 7 again
  88  writer 0 is killed, with position 7 confirmed by 0 nodes

Log
position  link  writer  service  line
       0                (junk)
       1                (junk)
       2                (junk)
       3     2       2  api      GET /orders/751 took 44 ms
       4                (junk)
       5     -       0  db       checkpoint wrote 979 pages
       6     4       3  auth     user 910 signed in
       7     6       0  api      GET /orders/717 took 7 ms
       8                (junk)
       9     8       2  billing  invoice 983 paid

Repairs
tick  position  reader  what                        nodes written
  12         0       0  filled with junk            0.0 0.1
  20         1       1  filled with junk            1.0 1.1
  30         2       1  filled with junk            0.0 0.1
  32         4       3  filled with junk            0.0 0.1
 111         7       1  completed writer 0's entry  1.1
 115         8       1  filled with junk            0.0 0.1

Services, by their links
reader  lines  positions read  service
     2      2               8  api
     3      1               6  auth
     4      1              10  billing
     5      1               2  db

Positions: 5 with lines, 5 junk.
Confirmed lines: 4.
Lines cut short by a kill: 1 in the log, 1 lost.
Packets: 289 delivered, 47 lost, 4 repeated.
Ticks: 172.
Broken rules: 0.
