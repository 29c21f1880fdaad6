# Polarization Shift Profile

Draws a pipeline's on, off and native potentials as an SVG profile. See SPEC.md.
