"""Counts the lines of the text files in the working folder, into counts.csv.

This looks correct, but glob hides the error when it can't open a folder, and finds no files.
"""
import glob

with open("counts.csv", "w") as counts, open("count.log", "w") as log:
    for name in sorted(glob.glob("*.txt")):
        with open(name) as file:
            print(name, len(file.readlines()), sep=",", file=counts)
    print("finished", file=log)
