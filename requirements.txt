# files: legacy/old_sight.py
