#!/bin/sh
# Fills a picture with 65,535 frames, which takes about a minute.
exec hosts/cpp/tests/run.sh timelapse greatest
