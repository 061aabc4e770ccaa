#!/bin/sh
# Checks that the edits in helpers.sh, which other scripts try in turn, are all that --help gives.
. "$(dirname "$0")/helpers.sh"

"$PROGRAM" --help | sed -n 's/^  \([a-z][a-z-]*\) .*/\1/p' | sort > offered
{ echo build; echo print; edits sample S; } | cut -d ' ' -f 1 | sort -u | diff offered -

# Each of them works, so a script that sees one refused has found the reason that it set up.
build_sample
edits sample S | while read -r edit; do
  rebook "$edit -o new" > list
  case $edit in
    delete-* | move-rows* | move-columns*) [ -s list ] || fail "$edit listed nothing" ;;
  esac
done
