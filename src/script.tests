test parse {
  "append ann api GET /orders"    => :append("ann", "api", "GET /orders", none)
  "append A-1_z 9 #7  was  café"  => :append("A-1_z", "9", "#7  was  café", none)
  " append\tann   counter \t up " => :append("ann", "counter", "up", none)
  "begin bob 0 db 2 pages"        => :append("bob", "db", "2 pages", 0)
  "begin bob 12 db done"          => :append("bob", "db", "done", 12)
  "resume bob"                    => :resume("bob")
  "resume Counter"                => :resume("Counter")
  "resume counter"                => :resume_counter
  "kill bob"                      => :kill("bob")
  "handover ann \t bob"           => :handover("ann", "bob")
  "restart"                       => :restart
  "down 1.2"                      => :down(NodeId { chain: 1, rank: 2 })
  "up 10.0\r"                     => :up(NodeId { chain: 10, rank: 0 })
  "read"                          => :read(none)
  "read api"                      => :read("api")
  ""                              => none
  " \t"                           => none
  "#restart"                      => none
  "  # restart"                   => none
}

test "a malformed step is refused" {
  line = each(
    "nonsense",
    "Read",
    "append",
    "append ann",
    "append ann api",
    "append ann api \t",
    "append counter api up",
    "append an.n api up",
    "append ann café up",
    "begin ann api up",
    "begin ann -1 api up",
    "begin ann +1 api up",
    "begin ann 1 api",
    "begin counter 1 api up",
    "begin ann 99999999999999999999 api up",
    "resume",
    "resume ann bob",
    "resume counter now",
    "kill",
    "kill counter",
    "kill ann # why",
    "handover",
    "handover ann",
    "handover ann bob cy",
    "handover counter bob",
    "handover ann counter",
    "handover ann b.b",
    "restart now",
    "down",
    "down 1",
    "down 1.",
    "down .1",
    "down 1.2.3",
    "down -1.2",
    "up 1.2 1.1",
    "up a.b",
    "read api db",
    "read a/b",
  )
  expect parse(line) fails Mistake { .. }
}

test "a mistake says what was expected, and what was there" {
  expect parse("down 1") fails Mistake { message: "expected a node such as 1.2, but found \"1\"" }
  expect parse("append ann api") fails Mistake { message: "expected the text to append" }
}

test "a step has to be UTF-8, but a comment needn't be" {
  expect parse(concat(["append ann api caf", [0xe9]])) fails Mistake { message: "it isn't UTF-8" }
  expect parse(concat(["# caf", [0xe9]])) is none
}
