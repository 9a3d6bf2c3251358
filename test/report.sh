#!/bin/sh
# Reads long reports as an operator would, and checks that each section bears out the others.
set -eu

# Takes the number of chains and their length, and then the other options.
check() {
  chains=$1 nodes=$2
  shift 2
  "$PROGRAM" --chains "$chains" --chain-length "$nodes" "$@" > report
  awk -v chains="$chains" -v nodes="$nodes" '
    function need(is_true, what) {
      if (!is_true) { print "false: " what; failed = 1 }
    }

    $0 == "" { section = ""; next }
    section == "" { section = $1; if (section != "Positions:") { getline; next } }

    # The log comes later, so each incident is kept as what it says that the log has.
    section == "Incidents" && $4 == "loses" {
      loser[NR] = $3; lost_at[NR] = $6; winner[NR] = $8 == "writer" ? $9 : $8
      if ($8 == "writer") { to_writer++ } else if ($8 == "junk") { to_junk++ }
    }
    section == "Incidents" && $5 == "killed," { killed_at[$3] = $8; confirmed_by[$3] = $11 }

    section == "Log" {
      need($1 == positions++, "a gap before " $0)
      if ($2 == "(junk)") { owner[$1] = "junk"; junk++ } else { owner[$1] = $3; lines[$4]++ }
    }

    section == "Repairs" {
      if ($4 " " $5 " " $6 == "filled with junk") { whose = "junk"; first = 7 }
      else if ($4 " " $5 " " $6 == "completed the junk") { whose = "junk"; first = 7; shared++ }
      else if ($4 " " $5 " " $7 == "completed writer entry") { whose = $6 + 0; first = 8 }
      else { need(0, $0) }

      need(owner[$2] == whose "" && first <= NF, $0)
      need(($4 == "filled") == ($first ~ /\.0$/), $0)
      for (field = first; field <= NF; field++) {
        split($field, node, ".")
        need(node[1] == $2 % chains && node[2] < nodes && !repaired[$2, node[2]]++, $0)
      }
    }

    section == "Services," { need($2 == lines[$4], $0) }
    section == "Positions:" { summary = summary $0 "\n" }

    END {
      for (row in loser) {
        # A position that was lost to the seal may go to anyone, even to the same writer.
        if (winner[row] == "the") { continue }
        need(owner[lost_at[row]] == winner[row] && winner[row] != loser[row], "row " row)
      }

      # Only readers write junk, so each copy of it is a repair.
      for (position = 0; position < positions; position++) {
        for (rank = 0; rank < nodes && owner[position] == "junk"; rank++) {
          need(repaired[position, rank], "no repair wrote junk at " position ", rank " rank)
        }
      }

      # A dead writer got at most one node past those that had confirmed. Readers did the rest.
      for (writer in killed_at) {
        position = killed_at[writer]
        if (owner[position] != writer) {
          need(confirmed_by[writer] == 0, "writer " writer " had the head, and lost its line")
          missing++
          continue
        }

        cut_short++
        for (rank = confirmed_by[writer] + 1; rank < nodes; rank++) {
          need(repaired[position, rank], "no repair completed " position ", rank " rank)
        }
      }

      logged = positions - junk
      need(1 == index(summary, "Positions: " logged " with lines, " junk " junk.\n" \
        "Confirmed lines: " logged - cut_short ".\n" \
        "Lines cut short by a kill: " cut_short " in the log, " missing " lost.\n"), summary)
      need(to_writer && to_junk && shared && cut_short && missing, "the run has every case")
      exit failed
    }
  ' report
}

# With any more patience, readers would hardly ever get to a position before its writer.
check 3 3 --patience 0 --lines 100000 --writer-kills 2000 --counter-kills 2000 --loss 10
check 2 5 --patience 0 --lines 5000 --writer-kills 1000 --counter-kills 1000 --loss 20 --repeats 20
