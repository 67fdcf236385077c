#!/bin/sh
exec hosts/cpp/run.sh changes
