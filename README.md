# Automatic weather station

A polled weather station that callers reach over TCP. SPEC.md is the brief.
