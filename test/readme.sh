#!/bin/sh
# Runs README.md's examples, as they're written, in a program that has added the package.
. test/support/user.sh

expect_example() {
  readme_example "$1" > src/main.stet
  expect_output "$2" stet run
}

new_program user
stet add "$project" acme/canary
expect_example "## Judging a release" "Promote it."
expect_example "## Several metrics: a panel" \
  "roll_back|errors: undecided|slow: undecided|crashes: broken"
expect_example "### Dropping a metric" "wait|promote"
expect_example "### With a judge" "wait|wait|wait|promote"
expect_example "### With a panel" "wait|promote"
