#!/bin/sh
# derivation TABLE CITATION [--as-of DATE] [--currency]
#
# Runs the program `main` that's beside this script, and runs it again if the table's module crashes
# as it starts. The program recovers from any later crash itself. It can't from these, since Stet
# starts Python before main, and main has to open the table's handle where a crash is fatal. Nothing
# has been read or printed by then, so it's safe to start over.

program=$(dirname -- "$(readlink -f -- "$0")")/main
no_start="stopped: the foreign module src/table_file can't start"

# The shell can't pass on a closed output. One that's only open for reading fails each write in the
# same way, and leaves it to the program to say whether anything was lost.
{ true 3>&1; } 2>/dev/null || exec 1</dev/null

for _ in 1 2 3 4 5; do
  { errors=$("$program" "$@" 2>&1 >&3); } 3>&1
  exit_code=$?

  # Stet won't let the module read / or a folder above HOME, so the program never gets to refuse those.
  case $exit_code:$errors in
    2:"$no_start: it can't be granted "*", which is / or contains HOME"*)
      folder=${errors#*"it can't be granted "}
      errors="derivation: ${folder%", which is / or contains HOME"*}: Is a directory" ;;
  esac
  [ -z "$errors" ] || printf '%s\n' "$errors" >&2

  case $exit_code:$errors in
    2:"derivation: "*) exit 2 ;;  # This may quote a citation that looks like a crash.
    2:*"a setting can't grant it"*) exit 2 ;;  # The table is somewhere like /dev.
    2:*"$no_start"*) ;;
    101:*"src/table_file: TableFile.open failed"*) ;;
    *) exit $exit_code ;;
  esac
done

echo "derivation: the table's module can't be started" >&2
exit 3
