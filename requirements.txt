# files: legacy/route_dump.py
