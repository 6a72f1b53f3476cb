# The model uses only Python's standard library.
