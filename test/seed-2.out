Incidents
tick  what
   2  the counter is killed
  10  writer 0 loses position 3 to the seal
  10  the counter has sealed the heads, and resumes at 3
  11  the counter hands out position 3 again
  19  writer 2 is killed, with position 4 confirmed by 0 nodes
  26  writer 0 is killed, with position 3 confirmed by 2 nodes

Log
position  link  writer  service  line
       0     -       3  api      GET /orders/701 took 66 ms
       1     -       2  billing  invoice 964 paid
       2     1       1  billing  invoice 771 paid
       3     2       0  api      GET /orders/682 took 21 ms
       4                (junk)
       5     2       1  db       checkpoint wrote 663 pages

Repairs
tick  position  reader  what                        nodes written
  77         3       2  completed writer 0's entry  0.2
  80         4       3  filled with junk            1.0 1.1 1.2

Services, by their links
reader  lines  positions read  service
     2      2               4  api
     3      0               5  auth
     4      2               2  billing
     5      1               4  db

Positions: 5 with lines, 1 junk.
Confirmed lines: 4.
Lines cut short by a kill: 1 in the log, 1 lost.
Packets: 222 delivered, 7 lost, 1 repeated.
Ticks: 119.
Broken rules: 0.
