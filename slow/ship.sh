#!/bin/sh
# Ships the package as its owner would. Run it from the project's top.
set -eu

work=$(mktemp -d)
trap 'rm -rf "$work"' EXIT

fail() {
  echo "FAILED: $1" >&2
  exit 1
}

# This is a fresh clone, but with any edits that aren't committed yet.
git ls-files --cached --others --exclude-standard | while read -r file; do
  mkdir -p "$work/clone/$(dirname "$file")"
  if [ -f "$file" ]; then cp "$file" "$work/clone/$file"; fi
done

echo "== Publishing passes, and all the tests will run for users"
cd "$work/clone"
said=$(stet publish "$work/releases" canary 1 2>&1) || fail "$said"
echo "$said"
[ -f "$work/releases/canary.log" ] || fail "no release was written"
case $said in *"won't run"*) fail "some tests won't run for users" ;; esac

echo "All passed."
