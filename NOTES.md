# Notes

## Open questions about the spec
SPEC.md is a short brief, so these were decided here.

- **Which thresholds matter, and how few samples are too few?** The numbers are modeled on airport
  stations. The data desk should check them against its own.
- **Which period owns a tip that isn't rain, or that the station heard of late?** The hour in which
  the station read it from the gauge. It's listed there as rejected, and left out of the total.
- **Who may ice the station, or put it into maintenance?** Anyone who can connect.
- **Should reports outlast a restart?** They don't. A restart begins day 1 again, with report 1.

## Rules that must always hold
1. A value with too few good samples says `missing`. I never get a zero, a calm or a clear sky in
   its place.
2. Every tip of the rain bucket belongs to exactly one routine report's hour.
3. A value that hovers at a threshold gets me one special report, and a real crossing always does.
4. A stuck or spiking sensor's samples, and those taken in maintenance, never get into a value.
5. Winds on either side of north average to north, never to south.
6. If an instrument was in maintenance during the hour before a report, the report says so.
7. If I poll by report number, I get each report once and in order, or I'm told that it has expired.
