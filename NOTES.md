# Notes

## Open questions about the spec
None.

## Rules that must always hold
1. A value with too few good samples says `missing`. I never get a zero, a calm or a clear sky in
   its place.
2. Every tip of the rain bucket belongs to exactly one routine report's hour.
3. A value that hovers at a level gets me one special report for that level, and no crossing that
   the station can see goes unreported, unless a worse level is in force.
4. A stuck or spiking sensor's samples, and those taken in maintenance, never get into a value.
5. Winds on either side of north average to north, never to south.
6. If an instrument was in maintenance during the hour before a report, the report says so.
7. Within one run of the station, if I poll by report number, I get each report once and in order,
   or I'm told that it has expired.
8. No gust that a script can ask for is thrown away as a spike, and no scripted spike gets into a
   value.
9. High wind never eases or ends while the peak is 140% or more of the level that it leaves.
10. If I'm given an hour's rain total, the gauge was sound for all of that hour, and the total
    counts every one of its tips.
11. If I read the specials in order, I always know where each condition stands. No standing changes
    without a special, and no reason is given without a change.
12. A condition eases or ends only after ten minutes running that were clear of the level that it
    leaves. Changing the levels never passes for better weather.
13. With the default levels, a condition begins and ends in the same minutes as it would with just
    the first of them.
14. Every wind sample counts toward exactly one routine report's hour peak. No gust is missed
    because of where it falls in the hour, and none is the peak of two hours.
15. If a good wind sample reaches a level of `strong_gusts`, then that level or a worse one is in
    force at the first check after the sample is judged.
16. While a condition's value is missing, its warning is never lowered or taken down, whatever I do
    to its levels.
17. A routine report whose rain total is missing has a `maintenance`, `spike` or `silent` note about
    the gauge.

## Other rules that a user would notice
- Wind, pressure and cloud samples are judged 15 seconds late, once the three after them are known.
- Four identical readings running are stuck, apart from a clear sky and the rain gauge. The `stuck`
  note takes eight.
- Only whole readings that repeat count as stuck. A frozen vane over turning cups, a bucket that's
  jammed but answers, or a ceilometer that's stuck on a clear sky would pass.
- A reading next to 15 seconds of silence is rejected, since it may be part of a stuck run. The
  time before the start isn't a silence, and gives no readings. So the first pressure or cloud
  reading needs all three of its later neighbors to back it.
- A wind reading needs no agreeing neighbors: its own speed decides whether it's a spike.
- A pressure reading is a spike unless three of its six neighbors are within 1 hPa of it. An earlier
  neighbor doesn't count if it's a repeat in a stuck run, even one that a silence cuts short.
- So a scripted pressure that moves by many hectopascals in a minute is taken for spikes. It's noted
  as `pressure:spike`, and may be `missing` for a minute or two. Very rarely, a sound reading
  between a chance run of four alike and a silence gets that note too.
- A cloud hit above 30,000 feet is a spike, and so are more than five tips in one sample.
- Cloud hits split into layers at a gap of over 100 feet and over a tenth of the height below it.
  If a group's lowest or highest hit is that far from its median, it splits again at its widest gap.
- A layer needs five hits. Fewer are counted with the hits above them, or ignored if even that
  doesn't make five. Layers whose bases round alike are reported as one.
- The wind is `calm` if its mean rounds to 0 knots, and `variable` if its directions mostly cancel:
  the mean of their unit vectors is under 0.5 long, as for two winds over 120 degrees apart.
- A sample that's taken on the hour belongs to the hour that ends there. But the hour's peak runs 15
  seconds behind, so the wind samples of 00:59:50, 00:59:55 and 01:00:00 count toward that of 02:00.
  Any maintenance or silence in those three is still noted at 01:00.
- Rules 1 and 4 hold for the hour's peak too. With under 540 good samples of its 720, all three of
  its fields are `missing`, even if a gust was measured in the rest of the hour.
- Rain that falls on an iced gauge is lost. In an outage the bucket still tips, and those tips are
  rejected when the gauge next answers. If that's in a later hour, it has no total either.
- Any tips that are read just after a silence are rejected, even after ice, and get `rain:silent`
  for the usual hour. In maintenance they get just its note.
- Maintenance of the gauge that ends before the next sample is noted, but the hour keeps its total.
- A wind spike never begins `strong_gusts`. Nor does it put off its end, unless so many are rejected
  that the peak is missing.
- A scripted gust comes by chance, about once in two minutes. So very rarely an unchanging script
  has a real lull of some 20 minutes, which ends the wind's conditions. A chance gap in patchy cloud
  ends `low_ceiling` in the same way.
- A missing value takes no level out of force, and starts its ten clear minutes again. So a warning
  stands for as long as its value is missing, whatever the weather does meanwhile.
- A level that's removed and put back between two checks carries on as it was. If a check with a
  known value falls in between, it starts out of force.
- Removing or adding a level that's milder than the standing gets no special. So a condition may
  later end where it would have eased.
- A new level that's already reached gives `began` or `worsened`, though the weather is the same.
- While the peak is missing, a gust can take `strong_gusts` from a removed level to a worse one.
  That's a `reset` too.
- Conditions are only checked on the minute, so a crossing that `NOW` shows between two minutes gets
  no special unless it's still there at the next.
- A special that falls on the hour comes just before that hour's routine report.
- Maintenance doesn't blank a value at once: it goes missing as its earlier good samples age.
- Heaters and maintenance stay as they are when the caller hangs up. Maintenance doesn't clear ice.
- A heater doesn't stop ice from forming. Icing an instrument again restarts the heater's five minutes.
