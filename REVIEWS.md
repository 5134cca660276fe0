# Reviews

The ticket "Keep the warnings true while a sensor is failing" settled all that's below. Both bugs
and questions 3, 5 and 6 are fixed, and the owner chose to keep 1, 2, 4 and 7 as built.

## 2027-01-07, at d41e1e1
Two small bugs were found. Unless a case says otherwise, it uses `--speed 0` and seed 1, and an
instrument with no line at 00:00 has `wind 270 10`, `pressure 1000`, `rain 0` or `cloud clear`.

### What was tried
I read the program's code, and ran the built server. Nothing else was wrong in any of this:
- Commands with CRLF, stray bytes, huge numbers, no final newline, and lines of 256 and 257 bytes.
- Scripts that are empty, doubled, over 1 MiB, not UTF-8, or have a BOM, odd numbers, 45,000 faults,
  or the most wind, rain and cloud that's allowed.
- Faults and maintenance across the hour, ice in a squall, and a wind that swings across north.
- 2,250 unchanging scripts near the levels, for 2 or 10 days each, looking for repeated specials.
- 900 callers at once, a caller that never reads, and 3,000 days sent in one go. Eight callers also
  worked the controls under a running clock, and no report or tip was lost or repeated.

### Bugs
**1. A gust in the station's first sample is lost, with no note.** Use `--seed 36` and this script,
and send `ADVANCE 60` and `ROUTINE`:

    00:00 wind 270 10 gusts 60
    00:01 wind 270 10
    23:59 wind 270 10

- Right: `hour_peak_kt=56 hour_peak_dir=275 hour_peak_time=00:00:05`, and a `strong_gusts` special
  once the peak is known. The sound anemometer reads 56.4 knots from 275 at 00:00:05, as a throwaway
  test of the sensors showed. NOTES.md rule 14 and the ticket say that no gust is missed because of
  where it falls in the hour. NOTES.md allows for a reading next to a silence, but nothing here was
  silent, and the report notes nothing.
- Seen: `hour_peak_kt=11 hour_peak_dir=258 hour_peak_time=00:53:55 notes=none`, and no special.
- To see it without a test, make the first line `00:00 wind 270 60`. Over seeds 1 to 200, the 01:00
  report has `hour_peak_time=00:00:05` 133 times on day 2, and never on day 1.

It costs just one sample after each start.

**2. A scripted pressure spike gets into `pressure_hpa` as ice clears.** Use `--speed 10` and this
script, send `ADVANCE 661`, and then keep sending `NOW`:

    00:00 pressure 975
    01:00 pressure 975
    01:00 ice pressure 600
    11:00 pressure 1000
    11:00 spikes pressure 1
    23:00 pressure 1000

- Right: `1000.0` or `missing`. NOTES.md rules 4 and 8 say that no scripted spike gets into a value,
  and the pressure has been 1000 since 11:00. Without the `spikes` line, it's only ever one of those.
- Seen: `998.6` at 11:02:05, and `998.7` at 11:02:10 and 11:02:15.

It takes a rise of about 25 hPa under the ice, and spikes just as it clears, so it's rare.

### For the owner to decide
README.md or NOTES.md names each of these gaps. Each was tried, and could hurt the desk.

1. **Should ice after a squall hide the hour's peak?** In the ticket's case 1, send `ADVANCE 102`,
   `ICE wind 16` and `ADVANCE 18`. The 02:00 report's peak is `missing`, and no report has the 61
   knots that were soundly measured at 01:32. Yet 14 minutes of ice from 01:23, which cover the worst
   of the squall, give `hour_peak_kt=30`. Both reports note `wind:stuck`.
2. **Should a chance lull end the wind's conditions?** 200 days of `wind 270 19 gusts 55` give ten
   specials where two would do. On day 30, both conditions end at 16:24, `strong_gusts` begins again
   at 16:28, and `high_wind` at 16:56. Cloud does it too, which NOTES.md doesn't say:
   `cloud 500/2 700/2` ends `low_ceiling` at 01:34 on day 70, and begins it again at 16:48.
3. **Should a missing rain total always have a note?** With `rain 5` and `00:50 outage rain 10`, the
   02:00 report has `rain_mm=missing rejected_tips=5 notes=none`. Only the 01:00 report says why.
4. **Should a warning stand for as long as its value is missing?** Ice the wind for 600 minutes at
   00:50 in 40 knots, which drop to 5 at 01:01. At 10:50, `STATUS` still has `high_wind:34`, and no
   special has said that the station couldn't see the wind.

The owner has already accepted that there's no sign-in, and that numbers begin again at a restart.

## 2027-01-07, second review, at 4640580
No new bug was found. The code is as it was at the review above, so its two bugs and four questions
still stand. The cases here use the same defaults.

### What was tried
I read the program's code, and ran the built server where the review above hadn't:
- 1,500 random six-hour scripts of changing weather, with faults and controls. Each minute's speeds,
  pressure, rain rate and cloud bases, and each hour's rain total, were checked against the script.
- Ice, heaters and maintenance between the minutes of a running clock, over scripted faults that
  overlap and cross midnight. In about 230 days, no bad sample showed in a value.
- 2,000 unchanging scripts near levels set by `LEVELS`, with up to eight close decks, for 8 days each.
  Only patchy cloud ended a condition, four times, which is question 2 above.
- 50,000 days of sound sensors. Chance runs of readings gave four false `pressure:stuck` notes (one
  is seed 2759, at 06:00 on day 3) and one missing pressure with no note, as NOTES.md's rules allow.
- 690,000 reports with many layers and notes, while another caller polled. It waited 0.08 seconds
  at most, and the station used 9 MB.
- A 400-second pause at `--speed 3600`, a restart while busy, a caller that types a key every 20
  seconds, and one that closes its end in mid-command with 30,000 lines still to read.
- The largest and smallest seeds, and a script that's a link, a pipe, a folder, endless or cut short.

### For the owner to decide
Each of these follows from a rule in README.md or NOTES.md. Each was tried, and could hurt the desk.

5. **Should a squall that the station measured go without a special?** Add `01:15 spikes wind 35` to
   the ticket's case 1, and send `ADVANCE 120`. The 02:00 report has `hour_peak_kt=61` and
   `notes=wind:spike`, but there's no special at all, where there were seven. Two thirds of the
   squall's samples were good, which leaves enough for the hour's peak but not for `peak_kt`.
6. **Should stricter levels take down a warning while its value is missing?** With `wind 270 60`,
   send `ADVANCE 20`, `ICE wind 30`, `ADVANCE 10`, `LEVELS high_wind 20 30 45 60` and `ADVANCE 30`.
   The 00:31 special has `high_wind:reset`, and there's no high wind warning until 00:52. The last
   known mean, about 60 knots, was well over three of the new levels.
7. **Should a scripted step in pressure be called a spike?** With `pressure 1000` at 00:00 and 00:30,
   and `pressure 988` at 00:31 and 23:00, the pressure is `missing` at 00:31. The 00:33 special and
   the 01:00 report note `pressure:spike` against a sound barometer. No real pressure falls so fast,
   but it's the plain way to script a crossing.

Question 3 applies to ice too, though an iced gauge holds no tips back. With `rain 200` and
`00:50 ice rain 10`, the 02:00 report has `rain_mm=missing rejected_tips=1 notes=none`.
