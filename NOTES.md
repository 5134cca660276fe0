# Notes

## Rules that must always hold
1. A value with too few good samples says `missing`. I never get a zero, a calm or a clear sky in
   its place.
2. A stuck or spiking sensor's samples, and those taken in maintenance, never get into a value or
   the hour's peak. That covers every scripted spike, yet no gust that a script can ask for is
   thrown away as one.
3. Winds on either side of north average to north, never to south.
4. Every wind sample counts toward exactly one routine report's hour peak. No gust is missed because
   of where it falls in the hour, and none is the peak of two hours.
5. Every tip of the rain bucket belongs to exactly one routine report's hour.
6. If I'm given an hour's rain total, the gauge was sound for all of that hour, and the total counts
   every one of its tips. If it's missing, the report has a `maintenance`, `spike` or `silent` note
   about the gauge.
7. If an instrument was in maintenance during the hour before a report, the report says so.
8. A level that the station sees reached is in force at that check, or else a worse one is. For
   `strong_gusts` one good sample is enough, at the first check after it's judged.
9. A value that hovers at a level gets me just one special report for that level.
10. A condition eases or ends only after ten minutes running that were clear of the level that it
    leaves, and high wind never does while the peak is 140% or more of that level. Changing the
    levels never passes for better weather. While a condition's value is missing, its warning is
    never lowered or taken down, whatever I do to its levels.
11. If I read the specials in order, I always know where each condition stands. No standing changes
    without a special, and no reason is given without a change.
12. With the default levels, a condition begins and ends in the same minutes as it would with just
    the first of them.
13. Within one run of the station, if I poll by report number, I get each report once and in order,
    or I'm told that it has expired.

## Other rules that a user would notice

### Samples and values
- The `stuck` note takes eight identical readings running, though four are enough to reject them.
  Very rarely a sound barometer gets that note by chance, or has a missing pressure with no note.
- Only whole readings that repeat count as stuck. A frozen vane over turning cups, a bucket that's
  jammed but answers, or a ceilometer that's stuck on a clear sky would pass.
- A scripted pressure that moves by many hectopascals in a minute is taken for spikes. It's noted as
  `pressure:spike`, and may be `missing` for a minute or two. It takes less at the very start, where
  a reading has no earlier neighbors. Very rarely, a sound reading between a chance run of four
  alike and a silence gets that note too.
- Cloud hits split into layers at a gap of over 100 feet and over a tenth of the height below it.
  If a group's lowest or highest hit is that far from its median, it splits again at its widest gap.
- A layer needs five hits. Fewer are counted with the hits above them, or ignored if even that
  doesn't make five. Layers whose bases round alike are reported as one.
- The wind is `calm` if its mean rounds to 0 knots, and `variable` if its directions mostly cancel:
  the mean of their unit vectors is under 0.5 long, as for two winds over 120 degrees apart.

### Hours and rain
- A sample that's taken on the hour belongs to the hour that ends there. Maintenance or silence in
  an hour's last three wind samples is noted in that hour, though they count toward the next peak.
- Rain that falls on an iced gauge is lost. In an outage the bucket still tips, and those tips are
  rejected when the gauge next answers. If that's in a later hour, it has no total either.
- Any tips that are read just after a silence get `rain:silent` for the usual hour, even after ice.
  In maintenance they get just its note.
- Maintenance of the gauge that ends before the next sample is noted, but the hour keeps its total.

### Specials
- A crossing that `NOW` shows between two minutes gets no special unless it's still there at the next.
- A special that falls on the hour comes just before that hour's routine report.
- A scripted gust comes by chance, about once in two minutes. So very rarely an unchanging script
  has a real lull of some 20 minutes, which ends the wind's conditions. A chance gap in patchy cloud
  ends `low_ceiling` in the same way.
- Removing or adding a level that's milder than the standing gets no special. So a condition may
  later end where it would have eased.
- A new level that's already reached gives `began` or `worsened`, though the weather is the same.
- While the peak is missing, a gust can take `strong_gusts` from a removed level to a worse one.
  That's a `reset` too.

### Controls
- Maintenance doesn't blank a value at once: it goes missing as its earlier good samples age.
- Heaters and maintenance outlast the connection that switched them on. Maintenance doesn't clear ice.
- A heater doesn't stop ice from forming. Icing an instrument again restarts the heater's five minutes.
