#!/bin/sh
# A value that's dropped or duplicated would leak its resources or release them twice, and no claim
# would notice. So each of these programs has to be rejected, by this error.
set -eu
mkdir -p tmp
trap 'rm -f tmp/misuse.stet' EXIT

check() {
  cat > tmp/misuse.stet <<END
import cleanup_plans { Host, Layout, Value }

pub fn use_value<H: Host>(edit host: H) {
  Value.new(Layout.plain(1)).clean_up(edit host)
  value = Value.new(Layout.buffer())
  $1
}
END
  stet check tmp/misuse.stet 2>&1
}

expect_error() {
  if report=$(check "$2") || ! echo "$report" | grep -q "error: $1:"; then
    echo "expected $1 from: $2"
    echo "$report"
    exit 1
  fi
}

check 'value.clean_up(edit host)'
expect_error not-finished '_ = value.layout.size()'
expect_error use-after-move 'value.clean_up(edit host); value.clean_up(edit host)'
expect_error unmet-trait '(copy value).clean_up(edit host); value.clean_up(edit host)'
expect_error private-field 'var own = take value; own.layout = Layout.counted(); own.clean_up(edit host)'
