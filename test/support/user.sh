# Helpers for the scripts that try the package as a user would. Those start at the project's top.
set -eu

project=$PWD
work=$(mktemp -d)
trap 'rm -rf "$work"' EXIT

fail() {
  echo "FAILED: $1" >&2
  exit 1
}

# Makes an empty program with this name, and goes into its folder.
new_program() {
  stet new "$work/$1" tool empty > /dev/null
  cd "$work/$1"
}

# Prints the first Stet example under this heading of README.md.
readme_example() {
  awk -v heading="$1" '
    $0 == heading { found = 1 }
    inside && $0 == "```" { exit }
    inside { print }
    found && $0 == "```stet" { inside = 1 }
  ' "$project/README.md"
}

# Takes the lines that a command should print, joined by "|", and then the command.
expect_output() {
  expected=$1
  shift
  "$@" > "$work/printed"
  printed=$(paste -s -d '|' "$work/printed")
  [ "$printed" = "$expected" ] || fail "expected $expected, but got $printed"
}
