#!/bin/sh
# Searches each town for a way to light all three lanterns. It takes a few minutes, so the gate only
# does the first twenty. Run it from the project's top after a change to the rules.
exec stet eval site/src/rules/parade.stet --for 30m 'expect can_light_all(Parade(Town(each(1..=9999))))'
