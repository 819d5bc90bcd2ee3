#!/bin/sh
# Runs the demo on a real folder, for what a fake disk can't show: dates, links, pipes and modes.
set -e

work=$(mktemp -d)
trap 'rm -rf "$work"' EXIT

# The demo is built as a program of its own, with only the grants that README.md asks for.
package=$PWD
cd "$work"
cp "$package/package.stet" .
stet add "$package" lab/fancurve
echo '  may use files, Clock, tasks' >>package.stet
mkdir src
sed 's|^import fancurve|import lab/fancurve|' "$package/demo/main.stet" >src/main.stet
stet build -o demo

new_tree() {
  rm -rf tree
  mkdir -p tree/sensors tree/fans
  echo 60 >tree/sensors/cpu
  echo 22.5 >tree/sensors/inlet
  echo 100 >tree/fans/front
  echo 100 >tree/fans/rear
  echo 100 >tree/fans/side
}

same() {
  [ "$1" = "$2" ] || { printf 'expected: %s\n     got: %s\n' "$2" "$1" >&2; exit 1; }
}

# Runs one tick, and checks the line that it starts with and the duties that it leaves.
tick() {
  ./demo tree 1 >printed
  same "$(head -n 1 printed | cut -c "1-${#1}")" "$1"
  same "$(cat tree/fans/front) $(cat tree/fans/rear)" "$2"
}

new_tree
chmod 664 tree/fans/front
tick "applied: fans/front 90 (target 25), fans/rear 80 (target 70)" "90 80"
same "$(ls -l tree/fans/front | cut -c 1-10)" "-rw-rw-r--"
same "$(ls -A tree/fans | tr '\n' ' ')" "front rear side "

# The inlet's zone outbids the CPU's, and the side fan slows once its delay has passed.
new_tree
echo 45 >tree/sensors/cpu
echo 35 >tree/sensors/inlet
./demo tree 2 >printed
same "$(sed -n 3p printed)" \
  "  fans/rear: the target was set by zone 1, held at 35 degrees, whose hottest sensor is sensors/inlet"
same "$(cat tree/fans/rear) $(cat tree/fans/side)" "80 90"

new_tree
touch -t 200001010000 tree/sensors/cpu
tick "problem: the sensor sensors/cpu was last written" "90 100"

new_tree
rm tree/sensors/cpu
mkfifo tree/sensors/cpu
tick "problem: the sensor sensors/cpu can't be read" "90 100"

# A link doesn't get a duty written into a sensor, and the fan before it is restored.
new_tree
ln -sf ../sensors/cpu tree/fans/rear
tick "problem: the fan fans/rear can't be written" "100 60"

# Nor does a linked folder lead out of the tree.
new_tree
mv tree/fans outside
ln -s ../outside tree/fans
tick "problem: the fan fans/front can't be written" "100 100"

# One that stays inside it is followed.
new_tree
mv tree/fans tree/real_fans
mv tree/sensors tree/real_sensors
ln -s real_fans tree/fans
ln -s real_sensors tree/sensors
tick "applied" "90 80"

# But a duty isn't written over a sensor that a linked folder gives a second name.
sed -i.old 's|"fans/rear"|"fans/cpu"|' src/main.stet
stet build --dev -o demo
new_tree
mv tree/fans/front tree/fans/side tree/sensors
rm -r tree/fans
ln -s sensors tree/fans
same "$(./demo tree 1 | head -n 1)" \
  "problem: the fan fans/cpu can't be written: it's a link, or the same file as a sensor or another fan"
same "$(cat tree/sensors/front) $(cat tree/sensors/cpu)" "100 60"
