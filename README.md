# Rack and Power Planner

A full-screen terminal program for planning racks and testing their power. SPEC.md describes it.
