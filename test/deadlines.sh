#!/bin/sh
# What README.md says of deadlines.
set -eu
. test/user_project.sh

expect_readme_to_say "A deadline or a cancel doesn't stop a path or a shift"
