#!/bin/sh
exec hosts/cpp/tests/run.sh dropped
