#!/bin/sh
# People copy README.md's list example, so this tests its screen on other lists than its own.
set -eu

. test/user/project.sh

readme_example 1 '## Lists that change' > src/main.stet
cp "$package/test/user/readme_list.tests.in" src/main.tests
stet test src/main.tests
