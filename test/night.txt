# Two writers die, and a reader clears up after them.
append ann api GET /orders took 9 ms
begin bob 1 db checkpoint #7 done
kill bob
begin cy 0 api GET /cart took 4 ms
kill cy

append ann api GET /orders took 9 ms
read
read api
read mail
