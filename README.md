# Boot partition module planner

An HTTP service that picks the highest-priority optional drivers that fit a boot partition.
SPEC.md describes it.
