#!/bin/sh
exec hosts/cpp/tests/run.sh particles
