# The old module needs only Python's standard library.
# files: legacy/first_fit.py legacy/box_index.py
