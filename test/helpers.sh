# What the scripts in this folder share. It has no #! line, so it isn't run as a test.

header=lot,parents,species,variety,x_m,y_m,bloom_start,bloom_end

# expect_exit CODE COMMAND...: runs the command, and leaves what it prints in the files out and err.
expect_exit() {
  expected_code=$1
  shift
  code=0
  "$@" > out 2> err || code=$?
  if [ "$code" != "$expected_code" ]; then
    echo "$*: expected exit code $expected_code, but got $code: $(head err)"
    exit 1
  fi
}

# expect_same ACTUAL EXPECTED
expect_same() { [ "$1" = "$2" ] || { echo "expected '$2', but got '$1'"; exit 1; }; }

# expect_summary LINE: checks the last line of the report in the file out.
expect_summary() { expect_same "$(tail -n 1 out)" "$1"; }

# expect_text FILE TEXT
expect_text() {
  grep -qF -- "$2" "$1" || { echo "expected '$2' in $1, but got: $(cat "$1")"; exit 1; }
}
