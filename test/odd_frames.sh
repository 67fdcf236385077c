#!/bin/sh
exec hosts/cpp/tests/run.sh odd_frames
