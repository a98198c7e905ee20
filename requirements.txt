# files: legacy/refurb.py
