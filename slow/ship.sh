#!/bin/sh
# Publishes the package, and adds it to new programs in each of the ways that README.md gives.
. test/support/user.sh

# This is a fresh clone, but with any edits that aren't committed yet.
git ls-files --cached --others --exclude-standard | while read -r file; do
  mkdir -p "$work/clone/$(dirname "$file")"
  if [ -f "$file" ]; then cp "$file" "$work/clone/$file"; fi
done

add_folder() { stet add "$work/clone" acme/canary; }

add_release() {
  echo "source acme $work/releases" >> package.stet
  stet add acme/canary 1
}

echo "== Publishing passes, and all the tests will run for users"
cd "$work/clone"
said=$(stet publish "$work/releases" canary 1 2>&1) || fail "$said"
echo "$said"
[ -f "$work/releases/canary.log" ] || fail "no release was written"
case $said in *"won't run"*) fail "some tests won't run for users" ;; esac

for way in folder release; do
  echo "== A user who adds the $way can confirm its proofs, and run the first example"
  new_program "from_$way"
  "add_$way"
  readme_example "# canary" > src/main.stet
  stet prove deps
  expect_output "Promote it." stet run
done

echo "All passed."
