# files: legacy/understudies.py
