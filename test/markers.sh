#!/bin/sh
exec hosts/cpp/run.sh markers
