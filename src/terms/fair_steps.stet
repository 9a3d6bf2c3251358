// The terms in which driver.stet and rehearsal.stet claim what a script's step may do. Each
// compares the state before the step with the state after it.
import ../cluster { Cluster }
import ../driver { Driver }
import ../log { NodeId, Position, Service }
import ../messages { Address }
import ../notebook { Notebook, keeps_notes }
import ../reads { is_complete }
import ../roster { Roster }
import ../script { Step }
import ./isolation { is_out, keeps_sealing, moves_only, spares }
import ./safe_handover { adds_only_own_lines }
import ./stored { line_at_head }

// What every step keeps to. A down node gains nothing (rule 8), what earlier reads saw and found
// stays as it was (rules 1 and 8), and nobody waits without cause (rule 6).
pub spec fn is_fair(before: Driver, after: Driver) -> Bool {
  spares(before.cluster, after.cluster, before.down)
    and keeps_notes(before.notebook, after.notebook)
    and waits_only_for_outages(before, after)
}

// It has waited only for a node that was down, or a counter that was already sealing.
spec fn waits_only_for_outages(before: Driver, after: Driver) -> Bool {
  every at in before.notebook.happenings.size..after.notebook.happenings.size {
    if after.notebook.happenings[at].1 is :waits(_, blocker) {
      is_out(before.cluster, before.down, blocker)
    }
  }
}

// If a read has finished, it was of this service, and has found all that it was after.
pub spec fn finds_everything(before: Driver, after: Driver, service: Service?) -> Bool {
  every at in before.notebook.happenings.size..after.notebook.happenings.size {
    if after.notebook.happenings[at].1 is :finished(findings) {
      findings.service == service and is_complete(findings, after.cluster)
    }
  }
}

pub spec fn notes_no_findings(before: Notebook, after: Notebook) -> Bool {
  every at in before.happenings.size..after.happenings.size {
    after.happenings[at].1 is not :finished(_)
  }
}

pub spec fn notes_no_wait_for_counter(before: Notebook, after: Notebook) -> Bool {
  every at in before.happenings.size..after.happenings.size {
    after.happenings[at].1 is not :waits(_, :counter)
  }
}

// Only this machine has moved, and no head has gained another's line.
pub spec fn is_turn_of(before: Cluster, after: Cluster, machine: Address) -> Bool {
  moves_only(before, after, machine) and adds_only_own_lines(before, after, machine)
}

// No writer has moved, no head has gained a line, and no reader has been left behind.
pub spec fn moves_no_writer(before: Cluster, after: Cluster) -> Bool {
  identical(after.writers, before.writers)
    and identical(after.readers, before.readers)
    and keeps_sealing(before, after)
    and every position: Position {
      if line_at_head(after, position) is some(line) { line_at_head(before, position) == line }
    }
}

// It has moved no writer but the live one that it names, and has left no reader behind. Only the
// counter's own steps restart it or get on with its sealing, and some steps move no machine at all.
pub spec fn moves_only_its_own(
  step: Step,
  roster: Roster,
  before: Cluster,
  after: Cluster,
) -> Bool {
  (every id, writer in before.writers {
    identical(after.writers.get(id), some(writer))
      or (step is :append(name, _, _, _) | :resume(name) | :handover(_, name)
        and roster.find(name) == id
        and not roster.is_dead(id))
  })
    and identical(after.readers, before.readers)
    and (step is :restart | :resume_counter or keeps_sealing(before, after))
    and if step is :kill(_) | :down(_) | :up(_) { identical(after, before) }
}

// A node is down from its `down` until its `up`.
pub spec fn tracks_outages(step: Step, before: Set<NodeId>, after: Set<NodeId>) -> Bool {
  every id: NodeId {
    after.has(id) == (step == :down(id) or (before.has(id) and step != :up(id)))
  }
}

// No writer has come back to life, or got back a line that it handed over.
pub spec fn keeps_fates(before: Roster, after: Roster) -> Bool {
  every id: Size {
    (if before.is_dead(id) { after.is_dead(id) })
      and if before.has_handed_over(id) { after.has_handed_over(id) }
  }
}

// No head has gained a line of a writer that was dead.
pub spec fn stores_no_dead_line(roster: Roster, before: Cluster, after: Cluster) -> Bool {
  every position: Position {
    if line_at_head(after, position) is some(line) and roster.is_dead(line.writer) {
      line_at_head(before, position) == line
    }
  }
}
