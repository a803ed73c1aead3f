# Mirrored store

An HTTP file store that patrols its mirrored copies within a reading budget, and rebuilds damaged
files from whichever blocks remain good.
