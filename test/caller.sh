#!/usr/bin/env bash
# Proves and releases a program that has added the package, and makes every request.
. tests/callers/helpers.sh

# The scripts that run beside this one are timed.
renice 19 $$ > /dev/null

caller=$package/tests/callers/every_request.stet

# Expects the caller to use each of a type's methods, on the variable with this name.
expect_calls() {
  local type=$1 variable=$2 file=$3
  for method in $(sed -n "s/^pub fn $type\.\([a-z_]*\)(self.*/\1/p" "$file"); do
    grep -q "$variable\.$method(" "$caller" || { echo "nothing calls $type.$method"; exit 1; }
  done
}

expect_calls StablePlans plans hiring.stet
expect_calls Plan plan core/plan.stet
expect_calls SeatedPlans seated seated.stet
expect_calls SeatedPlan teams core/seats/plan.stet

new_caller
expect_release "$caller"
