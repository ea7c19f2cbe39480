# What the scripts here share. A case writes the file `study`, changes it, and then says what the
# built program, $PROGRAM, must make of it.

studies="$(dirname "$0")/../studies"

last_point='righting tilt=40 lever=1.15'
gale='waves height=6 period=13 from=0'
cargo='cargo name=top-tier tonnes=12 height=24 offset=18 limit=55'

# write_study CHART TRIALS: the owner's usual ship, with these fields on its last two lines.
write_study() {
  cat > study << END
ship length=262 beam=40 draught=12.3 roll_period=24 gm_change=0.5
damping linear=0.025 quadratic=0.25
righting tilt=10 lever=0.34
righting tilt=20 lever=0.84
righting tilt=30 lever=1.26
$last_point
$gale
$cargo
limits tilt=20
chart $1
trials $2
END
}

# change OLD NEW: replaces the first OLD in the study, which has to be there. Escapes such as \r are
# expanded in NEW.
change() {
  text=$(cat study)
  case $text in
    *"$1"*) printf '%s%b%s\n' "${text%%"$1"*}" "$2" "${text#*"$1"}" > study ;;
    *) echo "the study has no $1" >&2 && return 1 ;;
  esac
}

# add_after LINE LINES...
add_after() {
  change "$1" "$(printf '%s\n' "$@")"
}

remove_cargo() {
  sed '/^cargo /d' study > changed
  mv changed study
}

# prints OPTIONS... << EXPECTED: the study gives just that output, from a file or standard input.
prints() {
  cat > expected
  "$PROGRAM" "$@" study < /dev/null > printed
  diff expected printed
  "$PROGRAM" "$@" < study > printed
  diff expected printed
}

# is_refused CODE PATTERN ARGUMENTS...: with the study on standard input, it exits with that code,
# prints no chart, and gives a message that matches.
is_refused() {
  expected_code=$1 pattern=$2 code=0
  shift 2
  "$PROGRAM" "$@" < study > printed 2> message || code=$?
  [ "$code" = "$expected_code" ]
  [ ! -s printed ]
  grep -q "$pattern" message
}
