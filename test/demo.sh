#!/bin/sh
# Runs the demo, and checks what it prints.
set -eu

mkdir -p dist
hosts/cpp/tests/run.sh acquire dist > dist/acquire.txt
diff - dist/acquire.txt <<END
frame 20 rejected: jolted
frame 35 rejected: too little detail
frame 50 rejected: too little detail
frame 81 rejected: different view
frame 82 rejected: different view
stack-0.pgm: 78 frames, which drifted by (20, -8)
stack-83.pgm: 41 frames, which drifted by (10, -4)
calibrated a dusty camera, and found 196 stuck pixels
calibrated-0.pgm: 41 frames, which drifted by (10, -4)
without the calibration, 41 frames were rejected
END
