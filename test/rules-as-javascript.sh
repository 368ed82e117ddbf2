#!/bin/sh
# The rules' tests run as native code, but the page ships as JavaScript, which has been miscompiled.
stet test --js site/src/rules
