Steps
step  what
   2  writer ann wins position 0
   3  writer bob pauses at position 1
   5  writer cy pauses at position 2
   8  writer ann wins position 3
   9  position 1: completed writer bob's entry on 1.1 1.2
   9  position 2: filled with junk on 2.0 2.1 2.2
   9  found 0 api GET /orders took 9 ms
   9  found 1 db checkpoint #7 done
   9  found 3 api GET /orders took 9 ms
   9  positions read: 4
  10  found 0 api GET /orders took 9 ms
  10  found 3 api GET /orders took 9 ms
  10  positions read: 4
  11  positions read: 0

Log
position  link  writer  service  line
       0     -     ann  api      GET /orders took 9 ms
       1     -     bob  db       checkpoint #7 done
       2                (junk)
       3     2     ann  api      GET /orders took 9 ms

Broken rules: 0.
