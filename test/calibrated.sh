#!/bin/sh
exec hosts/cpp/run.sh calibrated
