# Breath tuner

A server that records a sip-and-puff controller, finds the commands that it misread, and suggests settings that take less effort.
