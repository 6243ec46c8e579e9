# A helper for the scripts in this folder.

# Runs the program with these arguments, on all cores and then on one. Prints its report if the two
# are the same, and otherwise fails the script.
same_on_one_core() {
  "$PROGRAM" "$@" > all_cores.out
  STET_CORES=1 "$PROGRAM" "$@" > one_core.out
  cmp all_cores.out one_core.out >&2
  cat all_cores.out
}
