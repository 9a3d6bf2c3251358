// A plain model of scripts, written from their description. It has no machines or packets, and
// shares no logic with the program.
import random
import ./audit
import ./log { Layout }
import ./rehearsal { Rehearsal }
import ./report
import ./samples { rows_of }

type Few = Int where 1 <= it <= 3
type Index = Int where 0 <= it <= 2
type Who = ann | bob | cy | dee | eve
type Topic = api | db

type Action =
  | append(Who, Topic)
  | begin(Who, Index, Topic)
  | resume(Who)
  | kill(Who)
  | handover(Who, Who)
  | restart
  | resume_counter
  | down(Index, Index)
  | up(Index, Index)
  | read(Topic?)

fn Action.written(self, step: Int) -> Text {
  match self {
    :append(who, topic) => "append {who.name} {topic.name} text{step}"
    :begin(who, count, topic) => "begin {who.name} {count} {topic.name} text{step}"
    :resume(who) => "resume {who.name}"
    :kill(who) => "kill {who.name}"
    :handover(from, to) => "handover {from.name} {to.name}"
    :restart => "restart"
    :resume_counter => "resume counter"
    :down(chain, rank) => "down {chain}.{rank}"
    :up(chain, rank) => "up {chain}.{rank}"
    :read(topic) => "read {topic?.name else ""}"
  }
}

// A line that's on its way. It has a position once `position` isn't none.
data Job {
  who: Who,
  topic: Topic,
  step: Int,
  position: Int? = none,
  link: Int = -1,
  epoch: Int = 0,
  confirmed: Int = 0,
}

// The first `nodes` nodes of a chain hold this job's line, or junk.
data Slot { job: Job?, nodes: Int = 0 }

type Model {
  chains: Int,
  length: Int,
  step: Int = 0,
  rows: List<Text> = [],
  slots: Map<Int, Slot> = Map(),
  down: Set<(Int, Int)> = Set(),
  known: Set<Who> = Set(),
  dead: Set<Who> = Set(),
  jobs: Map<Who, Job> = Map(),
  epoch: Int = 0,
  seals: List<Int>,  // each head's epoch
  first: Int = 0,
  next: Int = 0,
  latest: Map<Topic, Int> = Map(),
  handed_out: Set<Int> = Set(),
}

fn Model.say(edit self, what: Str) { @rows.push("{@step} {what}") }

fn Model.is_sealing(self) -> Bool { @seals.any(seal => seal < @epoch) }

// Returns false if the step doesn't fit.
fn Model.take_action(edit self, action: Action) -> Bool {
  @step += 1
  match action {
    :append(who, topic) => return @start(who, topic, none)
    :begin(who, count, topic) => return count < @length and @start(who, topic, count)
    :resume(who) => {
      if @dead.has(who) or not @jobs.has(who) { return false }
      @write(who, none)
    }
    :kill(who) => {
      if @dead.has(who) or not @known.has(who) { return false }
      @dead.add(who)
    }
    :handover(from, to) => return @hand_over(from, to)
    :restart => {
      @epoch += 1
      @first = 0
      @latest.clear()
      @seal()
    }
    :resume_counter => if @is_sealing() { @seal() } else { return false }
    :down(chain, rank) => {
      if chain >= @chains or rank >= @length or @down.has((chain, rank)) { return false }
      @down.add((chain, rank))
    }
    :up(chain, rank) => {
      if not @down.has((chain, rank)) { return false }
      @down.swap_remove((chain, rank))
    }
    :read(topic) => @read(topic)
  }

  true
}

fn Model.start(edit self, who: Who, topic: Topic, pause_at: Int?) -> Bool {
  if @dead.has(who) or @jobs.has(who) { return false }
  @known.add(who)
  @jobs[who] = Job { who, topic, step: @step }
  @write(who, pause_at)
  true
}

fn Model.hand_over(edit self, from: Who, to: Who) -> Bool {
  if not @dead.has(from) or @dead.has(to) or @jobs.has(to) { return false }
  job = @jobs.swap_remove(from) else return false
  @known.add(to)
  taker = "writer {to.name}"
  @say("{taker} takes over writer {from.name}'s line")

  // No line is in the log twice. It's searched for, whatever its writer had been told.
  for position in @slots.keys() {
    if @slots[position].job?.step == job.step {
      @say("the line is already at position {position}, so {taker} doesn't append it again")
      return true
    }
  }

  @jobs[to] = Job { who: to, topic: job.topic, step: job.step }
  @write(to, none)
  true
}

// Says so if the node is down.
fn Model.must_wait(edit self, who: Str, position: Int, rank: Int) -> Bool {
  is_down = @down.has((position % @chains, rank))
  if is_down { @say("{who} waits for node {position % @chains}.{rank}") }
  is_down
}

fn Model.write(edit self, who: Who, pause_at: Int?) {
  writer = "writer {who.name}"
  loop {
    job = copy @jobs[who]
    position = job.position else {
      if @is_sealing() { return @say("{writer} waits for the counter") }
      if @handed_out.has(@next) { @say("the counter hands out position {@next} again") }
      @handed_out.add(@next)
      link = @latest.get(job.topic) else (@first - 1)
      @jobs[who] = Job { ..job, position: @next, link, epoch: @epoch }
      @latest[job.topic] = @next
      @next += 1
      continue
    }

    if job.confirmed == pause_at { return @say("{writer} pauses at position {position}") }
    if job.confirmed == @length {
      _ = @jobs.swap_remove(who)
      return @say("{writer} wins position {position}")
    }

    if @must_wait(writer, position, job.confirmed) { return }
    if @rival(job, position) is some(rival) {
      @say("{writer} loses position {position} to {rival}")
      @jobs[who].position = none
    } else {
      edit slot = @slots.get_or_insert(position, Slot { job })
      slot.nodes = max(slot.nodes, job.confirmed + 1)
      @jobs[who].confirmed += 1
    }
  }
}

fn Model.rival(self, job: Job, position: Int) -> Text? {
  slot = @slots.get(position) else {
    return if job.epoch < @seals[position % @chains] { "the seal" } else { none }
  }

  holder = slot.job else return "junk"
  if holder.step == job.step { none } else { "writer {holder.who.name}" }
}

fn Model.seal(edit self) {
  for chain in 0..@chains {
    if @seals[chain] == @epoch or @down.has((chain, 0)) { continue }
    @seals[chain] = @epoch
    for position, _ in @slots {
      if position % @chains == chain { @first = max(@first, position + 1) }
    }
  }

  @next = @first
  @say(match @seals.find_where(seal => seal < @epoch) {
    some(chain) => "the counter waits for node {chain}.0"
    none => "the counter has sealed the heads, and resumes at {@first}"
  })
}

fn Model.read(edit self, topic: Topic?) {
  if @is_sealing() { return @say("the reader waits for the counter") }
  var position = if topic is some(one) { @latest.get(one) else (@first - 1) } else { 0 }
  var count = 0
  while 0 <= position < @next {
    if not @look_up(position) { return }
    count += 1
    position = match @slots[position].job {
      _ if topic is none => position + 1
      some(job) if job.topic == topic => job.link
      else => position - 1
    }
  }

  // What it has to find is searched for, and doesn't depend on the links.
  for at in @slots.keys().sorted() {
    if copy @slots[at].job is some(job) and (topic is none or job.topic == topic) {
      @say("found {at} {job.topic.name} text{job.step}")
    }
  }

  @say("positions read: {count}")
}

// Returns false if the reader has to wait.
fn Model.look_up(edit self, position: Int) -> Bool {
  if @must_wait("the reader", position, @length - 1) { return false }
  slot = copy @slots.get(position) else Slot { job: none }
  if slot.nodes == @length { return true }

  chain = position % @chains
  var reach = 0
  while reach < @length and not @down.has((chain, reach)) { reach += 1 }
  if reach > slot.nodes {
    @slots[position] = Slot { ..slot, nodes: reach }
    what = match slot.job {
      some(job) => "completed writer {job.who.name}'s entry"
      none => if slot.nodes == 0 { "filled with junk" } else { "completed the junk" }
    }

    nodes = List.filled_by(reach - slot.nodes, at => "{chain}.{slot.nodes + at}").join(" ")
    @say("position {position}: {what} on {nodes}")
  }

  not @must_wait("the reader", position, reach)
}

fn Model.log(self) -> List<Text> {
  List.filled_by((@slots.keys().max() else -1) + 1, position => {
    if @slots.get(position) is some(slot) and slot.nodes == @length {
      job = slot.job else return "{position} (junk)"
      link = if job.link < 0 { "-" } else { "{job.link}" }
      "{position} {link} {job.who.name} {job.topic.name} text{job.step}"
    } else {
      "{position} (unfinished)"
    }
  })
}

// A step that doesn't fit changes nothing, so the comparison can go on past it.
fn compare(chains: Few, length: Few, actions: [Action]) {
  var rehearsal = Rehearsal.new(Layout { chains, length })
  var model = Model { chains, length, seals: List.filled(chains, 0) }
  for index, action in actions {
    var fits = true
    rehearsal.take_line(action.written(index + 1)) catch _ { fits = false }
    expect fits == model.take_action(action)
  }

  transcript = rehearsal.into_transcript()
  text = report.scripted_run(transcript)
  expect rows_of(text, "Steps") == model.rows
  expect rows_of(text, "Log") == model.log()
  expect audit.script_violations(transcript) == []
}

test "any script prints what the model does, and breaks no rule" (
  chains: Few,
  length: Few,
  actions: List<Action>,
) {
  compare(chains, length, actions)
}

// Generated lists soon have their writers dead and their nodes down. These mostly keep going.
test "a long script with short outages prints what the model does" (
  chains: Few,
  length: Few,
  seed: Int,
) {
  var rng = random.new(seed), actions = List<Action>()
  for _ in 0..150 {
    (who, topic) = (Who.all[rng.below(5)], Topic.all[rng.below(2)])
    (chain, rank) = (rng.below(chains), rng.below(length))
    actions.push(match rng.below(100) {
      0..=9 => :append(who, topic)
      10..=34 => :begin(who, rank, topic)
      35..=49 => :resume(who)
      50 => :kill(who)
      51..=56 => :restart
      57..=66 => :resume_counter
      67..=71 => :down(chain, rank)
      72..=89 => :up(chain, rank)
      90..=93 => :read(none)
      else => :read(topic)
    })
  }

  compare(chains, length, actions)
}

// Each writer is interrupted, and often killed. Its line goes to the next, whatever state it's in.
test "a script with many handovers prints what the model does" (
  chains: Few,
  length: Few,
  seed: Int,
) {
  var rng = random.new(seed), actions = List<Action>()
  for index, who in Who.all {
    (chain, rank) = (rng.below(chains), rng.below(length))
    topic = Topic.all[rng.below(2)]
    choices: List<Action> = [
      :begin(who, rng.below(length), topic),
      :down(chain, rank),
      :restart,
      :append(who, topic),
      :read(topic),
      :kill(who),
      :handover(who, Who.all[(index + 1) % 5]),
      :handover(Who.all[rng.below(5)], Who.all[rng.below(5)]),
      :up(chain, rank),
      :resume_counter,
      :resume(Who.all[(index + 1) % 5]),
      :read(none),
    ]
    actions.append(choices.filter(_ => rng.below(4) > 0))
  }

  compare(chains, length, actions)
}
