# What the scripts here share. Each runs the built program, $PROGRAM, in an empty folder.
set -eu

fail() {
  printf '%s\n' "$1" >&2
  exit 1
}

expect() {
  [ "$1" = "$2" ] || fail "expected '$2', but got '$1'"
}

# Runs a command line that's given as text, which may have quotes and redirections.
rebook() {
  eval "\"\$PROGRAM\" $1"
}

# Runs the command line $3. It has to exit with $1, print nothing, and make, change or remove no
# file. Its standard error, which is left in `error`, has to be just the message $2, or be empty if
# that is.
refused() {
  files_before=$(checksums)
  code=0
  rebook "$3" > printed 2> error || code=$?
  [ "$(checksums)" = "$files_before" ] || fail "$3 made, changed or removed a file"
  [ "$code" = "$1" ] || fail "$3 exited with $code"
  [ ! -s printed ] || fail "$3 printed something"
  { [ -z "$2" ] || printf 'rebook: %s\n' "$2"; } | cmp -s - error || fail "$3 said: $(cat error)"
}

# Covers each file in this folder and those just below it, but for the two that `refused` writes.
checksums() {
  set --
  for file in * .[!.]* */* */.[!.]*; do
    case ${file##*/} in
      printed | error) ;;
      *) if [ -f "$file" ]; then set -- "$@" "$file"; fi ;;
    esac
  done
  cksum "$@" < /dev/null
}

# Builds sample.txt as `sample`, which takes all of `edits`. Each deletion lists something, and so
# does each move of rows or columns.
build_sample() {
  cat > sample.txt <<'TEXT'
name N = #REF!
sheet S
A1 1
B2 =A1
sheet T
A1 =S!A1
A2 =SUM(S!A1:B2)
TEXT
  "$PROGRAM" build sample.txt -o sample
}

# Prints a command line for every edit, on the workbook $1 and its sheet $2, without -o.
# every_edit.sh checks that none is missing.
edits() {
  cat <<EDITS
insert-rows $1 $2 1
delete-rows $1 $2 1
insert-columns $1 $2 A
delete-columns $1 $2 A
move-rows $1 $2 1 --before 5
move-columns $1 $2 A --before D
insert-sheet $1 New
insert-sheet $1 New --before $2
delete-sheet $1 $2
move-sheet $1 $2
rename-sheet $1 $2 New
rename-area $1 N M
EDITS
}
