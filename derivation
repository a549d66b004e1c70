#!/bin/sh
# derivation TABLE CITATION [--as-of DATE] [--currency]
#
# Runs the program `main` that's beside this script, and deals with two things that the program can't,
# since Stet starts Python before main.
# - If the table's module crashes as it starts, or as main opens its handle, the script starts over.
#   That's safe, since nothing has been read or printed. The program recovers from later crashes itself.
# - Stet won't start the module if the table is / or a folder above HOME. The script refuses those in
#   the words that the program has for any other folder.

program=$(dirname -- "$(readlink -f -- "$0")")/main

# These are parts of Stet's own messages.
no_start="stopped: the foreign module src/table_file can't start"
no_handle="src/table_file: TableFile.open failed"
before_folder="$no_start: it can't be granted "
after_folder=", which is / or contains HOME"

show_errors() {
  [ -z "$errors" ] || printf '%s\n' "$errors" >&2
}

end_as_program_did() {
  show_errors
  exit "$exit_code"
}

refuse_folder() {
  rest=${errors#"$before_folder"}
  printf 'derivation: %s: Is a directory\n' "${rest%"$after_folder"*}" >&2
  exit 2
}

# The shell can't pass on a closed output. One that's only open for reading fails each write in the
# same way, and leaves it to the program to say whether anything was lost.
{ true 3>&1; } 2>/dev/null || exec 1</dev/null

for _ in 1 2 3 4 5; do
  { errors=$("$program" "$@" 2>&1 >&3); } 3>&1
  exit_code=$?

  case $exit_code:$errors in
    2:"$before_folder"*"$after_folder"*) refuse_folder ;;
    2:"derivation: "*) end_as_program_did ;;  # This may quote a citation that looks like a crash.
    2:*"a setting can't grant it"*) end_as_program_did ;;  # The table is somewhere like /dev.
    2:*"$no_start"* | 101:*"$no_handle"*) show_errors ;;  # It's a crash, so start over.
    *) end_as_program_did ;;
  esac
done

echo "derivation: the table's module can't be started" >&2
exit 3
