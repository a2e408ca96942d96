# src/proceeds.py needs only Python's standard library.
