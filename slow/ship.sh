#!/bin/sh
# Publishes the package, and adds it to new programs in each of the ways that README.md gives.
. test/support/user.sh

# This is a fresh clone, but with any edits that aren't committed yet.
git ls-files --cached --others --exclude-standard | while read -r file; do
  mkdir -p "$work/clone/$(dirname "$file")"
  if [ -f "$file" ]; then cp "$file" "$work/clone/$file"; fi
done

add_folder() { stet add "$work/clone" acme/canary; }

add_release() {
  echo "source acme $work/releases" >> package.stet
  stet add acme/canary 1
}

echo "== Publishing passes, and all the tests will run for users"
cd "$work/clone"
said=$(stet publish "$work/releases" canary 1 2>&1) || fail "$said"
echo "$said"
[ -f "$work/releases/canary.log" ] || fail "no release was written"
case $said in *"won't run"*) fail "some tests won't run for users" ;; esac

for way in folder release; do
  echo "== A user who adds the $way can confirm its proofs, and run the first example"
  new_program "from_$way"
  "add_$way"
  readme_example "## Judging a release" > src/main.stet
  stet prove deps
  expect_output "Promote it." stet run
done

# Takes the name to import, and the lines to expect. The program's code is on standard input.
expect_release() {
  { printf 'must not panic\n\n'; sed "s#acme/canary#$1#"; } > src/main.stet
  stet release
  expect_output "$2" out/main
}

release_a_judge_and_a_panel() {
  expect_release "$1" "promote" <<'END'
import acme/canary { Counts, Judge }

fn main() {
  var judge = Judge(tolerance: 0.01, error_probability: 0.05)
  judge.record(:candidate, Counts { successes: 49_000, failures: 1000 })
  judge.record(:baseline, Counts { successes: 49_000, failures: 1000 })
  Console.print("{judge.verdict()}")
}
END
  readme_example "### Dropping a metric" | expect_release "$1" "wait|promote"
}

echo "== Programs that must not panic are released, once they trust the release"
cd "$work/from_release"
sed '/^package acme\/canary/s/$/ trusted/' package.stet > "$work/trusting"
mv "$work/trusting" package.stet
release_a_judge_and_a_panel acme/canary

echo "== So are those that have a restricted copy"
new_program from_copy
mkdir canary
for name in canary.stet errors.stet evidence.stet panel.stet proved.stet tally.stet panel stats; do
  cp -R "$work/clone/$name" canary
done
echo "folder canary restricted" >> package.stet
release_a_judge_and_a_panel canary

echo "All passed."
