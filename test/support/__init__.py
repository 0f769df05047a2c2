"""Runs the built program and reads its pages, for the scripts. It shares no code with the program."""
