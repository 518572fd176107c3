# files: legacy/flat_saves.py
