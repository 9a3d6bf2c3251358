# The scripts that rehearse a long incident include this file.

# Runs the built program with these options, leaves what it prints in the file `report`, and checks
# that no rule was broken. slow/memory.sh sets MEASURE to a command that measures the run.
rehearse() {
  timeout 60 ${MEASURE:-} "$PROGRAM" "$@" > report
  grep -qx 'Broken rules: 0\.' report
}
