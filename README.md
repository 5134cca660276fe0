# Automatic weather station

This is a simulated weather station for the data desk at a weather service. The desk polls it over
TCP as it would a real station, and can make it ice up on request, to see what the reports say when
an instrument fails.

The station plays a scripted day of wind, pressure, rain and cloud. It samples each instrument every
five seconds, and rejects the samples that it can't trust. It issues a routine report each hour, and
a special report when the weather crosses a warning level. Callers can fetch those reports, run the
heaters, put an instrument into maintenance and set the warning levels.

## Running it
Build the station, and start it with its clock stopped, so that time only passes when you say so:

    stet build
    tmp/main --listen 127.0.0.1:9000 --speed 0

Then connect from another terminal, as with `nc 127.0.0.1 9000`. In the session below, `>` marks
what you type. Let an hour pass, and fetch the first routine report:

    > ADVANCE 60
    OK day=1 time=01:00:00
    > ROUTINE
    OK 1 ROUTINE day=1 time=01:00:00 wind_dir=360 wind_kt=6 gust_kt=none peak_kt=6 pressure_hpa=1007.7 sky=clear rain_mm_h=0.0 rain_mm=0.0 tips=none rejected_tips=0 hour_peak_kt=7 hour_peak_dir=341 hour_peak_time=00:11:25 notes=none

Fog comes down at 04:00, and the station issues a special report about the low ceiling:

    > ADVANCE 190
    OK day=1 time=04:10:00
    > SPECIAL
    OK 5 SPECIAL day=1 time=04:06:00 wind_dir=calm wind_kt=0 gust_kt=none peak_kt=0 pressure_hpa=1006.6 sky=BKN003 rain_mm_h=0.0 reasons=low_ceiling:began levels=low_ceiling:500 notes=none

Both kinds of report share one series of numbers. To be sure of missing none, poll from the number
after the last that you have. The reply says how many reports follow, which is 0 if none is new:

    > REPORTS 4
    OK 2
    4 ROUTINE day=1 time=04:00:00 wind_dir=calm wind_kt=0 gust_kt=none peak_kt=0 pressure_hpa=1006.7 sky=clear rain_mm_h=0.0 rain_mm=0.0 tips=none rejected_tips=0 hour_peak_kt=2 hour_peak_dir=024 hour_peak_time=03:01:10 notes=none
    5 SPECIAL day=1 time=04:06:00 wind_dir=calm wind_kt=0 gust_kt=none peak_kt=0 pressure_hpa=1006.6 sky=BKN003 rain_mm_h=0.0 reasons=low_ceiling:began levels=low_ceiling:500 notes=none
    > REPORTS 6
    OK 0

Now ice up the anemometer. The wind is reported as missing, and not as calm. The heater brings it
back, and the next report notes what happened:

    > ICE wind
    OK day=1 time=04:10:00
    > ADVANCE 5
    OK day=1 time=04:15:00
    > NOW
    OK day=1 time=04:15:00 wind_dir=missing wind_kt=missing gust_kt=missing peak_kt=missing pressure_hpa=1006.6 sky=OVC003 rain_mm_h=0.0 notes=wind:stuck
    > HEATER wind on
    OK day=1 time=04:15:00
    > ADVANCE 45
    OK day=1 time=05:00:00
    > REPORTS 6
    OK 1
    6 ROUTINE day=1 time=05:00:00 wind_dir=154 wind_kt=1 gust_kt=none peak_kt=2 pressure_hpa=1006.3 sky=OVC003 rain_mm_h=0.0 rain_mm=0.0 tips=none rejected_tips=0 hour_peak_kt=2 hour_peak_dir=154 hour_peak_time=04:59:10 notes=wind:heater,wind:stuck

These are the station's flags:

| Flag | Meaning |
|-|-|
| `--listen HOST:PORT` | Where callers connect. There's no sign-in, so anyone who can connect can work the controls |
| `--speed N` | Station seconds in a real second, up to 3600. The default is 60. At 0, only `ADVANCE` moves the time |
| `--script FILE` | The day to play, over and over. The default is [a winter day](src/winter_day.txt) |
| `--seed N` | Picks the sensors' noise. The same script, seed and commands at the same station times give the same reports |

Nothing is saved, so each start begins at midnight on day 1. **If you poll by number, beware that
the numbers begin again at 1 after a restart.** You get `ERR not_issued` while your number is ahead
of the station's, but once it catches up, nothing tells you that you've missed the earlier reports.

## Commands
A command is one line, in either case. An instrument is `wind`, `pressure`, `rain` or `cloud`.

| Command | What it does |
|-|-|
| `NOW` | Gives the present observation |
| `ROUTINE`, `SPECIAL` | Gives the latest report of that kind, or `ERR none_yet` |
| `REPORTS [first_number]` | Gives `OK n` and then n reports, up to 100, from that number or from the oldest. The latest 10,000 are kept. Other numbers get `ERR expired oldest=N` or `ERR not_issued next=N`, but the next one gets `OK 0` |
| `ICE instrument [minutes]` | Ices it up for 1 to 1440 minutes, or 60 by default |
| `HEATER instrument on\|off` | Switches its heater, which clears ice in five minutes |
| `MAINTENANCE instrument on\|off` | Rejects its samples until maintenance is switched off |
| `LEVELS condition [level ...]` | Gives that condition's levels, as in `OK high_wind 30 45`, after replacing them with any that are given |
| `ADVANCE minutes` | Samples the next 1 to 1440 minutes at once |
| `STATUS` | Lists the heaters that are on, what's in maintenance, what's iced, the conditions in force, and their `levels` |
| `HELP`, `QUIT` | Lists the commands, or hangs up |

Bad arguments get `ERR usage …`. The station hangs up after `ERR unknown_command`, `ERR too_long`
(over 256 bytes) and `ERR full` (too many callers), and after a minute's silence.

## Reports
Reports and `NOW` are lines of `name=value` fields.

| Field | Meaning |
|-|-|
| `wind_dir`, `wind_kt` | The two-minute mean. The direction is `001` to `360`, `variable` or `calm` |
| `peak_kt`, `gust_kt` | The fastest sample in ten minutes. It's a gust if it's 10 knots or more above the mean, and otherwise the gust is `none` |
| `pressure_hpa` | The two-minute mean |
| `sky` | `clear`, or ten minutes' layers, as in `FEW008,BKN120`. Each has its cover, counting the layers below, and its base in hundreds of feet |
| `rain_mm_h` | The rate over ten minutes |
| `rain_mm`, `tips`, `rejected_tips` | In a routine report: the hour's total, the serial numbers of the bucket's 0.2 mm tips that belong to that hour, and how many of those came in rejected samples. A tip belongs to the hour in which the station reads it |
| `hour_peak_kt`, `hour_peak_dir`, `hour_peak_time` | In a routine report: the hour's fastest good sample, gust or not, with its direction (`001` to `360`, or `calm` if its speed rounds to 0) and the `HH:MM:SS` when it was taken. Speeds are compared before they're rounded, and a tie goes to the latest |
| `reasons` | In a special report: each condition whose standing changed, and how |
| `levels` | In a special report: the standing of each condition in force, as in `high_wind:48,low_ceiling:500`, or `none` |
| `notes` | Each instrument's `maintenance`, `heater`, `stuck`, `spike` or `silent` in the past hour |

Like `peak_kt`, the hour's peak runs 15 seconds behind the clock, so the 02:00 report covers the
samples taken from 00:59:50 through 01:59:45. If under 540 of those 720 are good, all three of its
fields are `missing`, even if a gust was measured in the rest of the hour.

### Which samples are good
Every value is made from good samples alone. It says `missing` if under 75% of its samples are good,
or under 95% for the rain rate. An hour's rain total needs all 720 of its samples to be good.

A sample is good unless the instrument was silent, was in maintenance, or fails one of the checks
below. A sample's neighbors are the three before it and the three after, so wind, pressure and cloud
are judged 15 seconds late. The time before the station starts gives no readings, but isn't a silence.

- A wind, pressure or cloud reading is rejected if it's one of four running that are alike or
  silent, since the instrument may be stuck. A clear sky is exempt.
- A wind reading is a spike if it's over 250 knots, whatever its neighbors are. So it never raises a
  warning, and only puts off the end of one by leaving a value missing. The readings can't tell a
  lone gust from a smaller spike, so a false one of 250 knots or less would pass for a gust.
- A pressure reading is a spike unless three of its neighbors are within 1 hPa of it. An earlier
  neighbor doesn't count if it repeats the reading before, as one of four that are alike or silent.
- A cloud reading is a spike if it's a hit above 30,000 feet, or if over three of its neighbors are
  that or give no reading.
- A rain sample is a spike if it has over five tips. It's also rejected if it has any tips just
  after a silence, since they could have fallen at any time in it.

## Conditions and their levels
Each level is checked by itself, every minute, against the values as a report gives them. It comes
into force in the first minute that it's reached, and goes out in its tenth clear minute running.
The margins aren't rounded.

A missing value neither reaches a level nor is clear of it. So a warning stands for as long as its
value is missing, whatever the weather does, and no special says that the value was lost. But one
good sample is enough to know that a gust came, so `strong_gusts` can begin or worsen while
`peak_kt` says `missing`.

| Condition | Default levels | Allowed | Level L is reached at | L is clear at |
|-|-|-|-|-|
| `high_wind` | 25 34 48 64 | 10 to 200 | a mean of L knots or more, whatever the peak | a mean under 80% of L, with a known peak under 140% of L |
| `strong_gusts` | 35 50 65 80 | 20 to 200 | any good sample in ten minutes that rounds to L knots or more | a known peak under 85% of L |
| `low_ceiling` | 1000 500 200 | 200 to 10000, in hundreds | a `BKN` or `OVC` layer under L feet | no more than `FEW` under 120% of L |
| `heavy_rain` | 8 20 50 | 2 to 500 | L mm an hour or more | under half of L |
| `low_pressure` | 990 970 950 | 300 to 1100 | L hPa or less | over L + 1 |

A condition stands at the worst of its levels in force. When that changes, the minute's special gives
one reason for it, however many levels were passed:
- `reset`, if the level that it stood at has been removed, wherever it now stands.
- Otherwise `began` from no level, `ended` to no level, and `worsened` or `eased` between two.

`LEVELS` takes one to six whole numbers, each worse than the one before. The lists are shared by all
callers, and last until the station stops. Setting one changes nothing until the next minute's check.
There, a level that was also in the check before carries on as it was, and any other starts out of
force.

A level in force that's removed stays in force until the first check at which its condition's value
is known: `wind_kt`, `peak_kt`, `sky`, `rain_mm_h` or `pressure_hpa`. If it's put back by then, it
carries on as it was. Meanwhile `LEVELS` gives the new list, and `STATUS` gives the standing.

## Scripts
Each instrument needs a line at 00:00, and its later lines in order. Wind and pressure glide from
one line to the next, while rain and cloud hold until the next. A script may be up to 1 MiB.

    00:00 wind 350 6            # degrees and knots
    09:00 wind 20 18 gusts 30
    00:00 pressure 1008.5       # hPa
    00:00 rain 0                # mm an hour
    00:00 cloud clear
    06:00 cloud 800/3 4000/8    # feet/eighths of the sky, for each deck
    05:10 ice wind 80           # A fault names an instrument, and lasts for some minutes.
    07:00 spikes pressure 2     # Every third sample is wild.
    11:50 outage rain 20        # There are no readings.

Ice stops the wind's cups and vane, seals the barometer, plugs the rain gauge and blinds the
ceilometer. The checks aren't told of it, and have to find it in the readings.

## What's proved, and what's only tested
A proof holds for every script and every order of commands, while a test tries only some. The proofs
cover the calls that return, so they don't rule out a panic. `stet prove` checks the proofs, and
`stet test --scripts` runs the tests.

### Values
It's proved that:
- A sample is judged good exactly when it meets [the rule for good samples](#which-samples-are-good).
- Each value but `gust_kt` is missing exactly when too few of its samples are good.
- The mean speed, the peak, the pressure and the rain rate are those of just the good samples,
  rounded. The direction comes from good samples too, and each layer's base is a good hit's height,
  rounded.
- Every wind sample belongs to exactly one hour. That hour's peak is its fastest good sample, and is
  missing exactly when under 540 are good. A gust in a rejected sample is still missed.

Averaging directions around north, and calling them `variable`, are only tested. So are `gust_kt`,
how hits are grouped into layers, each layer's cover, and which way a half is rounded.

### Rain and notes
It's proved that:
- Every tip that the station has read belongs to exactly one hour. Each hour ends on the hour, and
  is in exactly one routine report.
- An hour has a rain total exactly when none of its rain samples was rejected. The total is 0.2 mm
  for each of that hour's tips, and none is still waiting in the gauge.
- A routine report with no total has a `maintenance`, `spike` or `silent` note about the gauge.
- A report notes any maintenance in the hour before it.

Which of those notes a missing total gets is only tested. So are the other notes, and that
maintenance isn't noted at other times.

### Warnings
It's proved that:
- Each level is checked every minute, against the values that a report of that minute would give and
  the fastest good wind sample. It comes into force in the first minute that it's reached. It goes
  out only in its tenth clear minute running, or at the first check that finds it removed and its
  value known. So a value can hover at a level without bringing it in again, as long as it isn't
  clear for ten minutes.
- A condition stands at the worst of its levels in force. Each change of standing is in exactly one
  special, in order and with the right reason, and no reason is given without a change.
- If a good wind sample of the last ten minutes rounds to a listed level of `strong_gusts` or more,
  then each check leaves that level or a worse one in force, however many samples were rejected.
- A condition only eases or ends if the level that it leaves is still listed, and the last ten
  minutes were clear of it. High wind also needs a known peak under 140% of that level.
- No check lowers a warning or takes it down while its value is missing.
- Setting a list of levels replaces just that list, and changes no standing. Until its list is
  changed, a condition is in force exactly when its first level is.

Otherwise, the table of conditions is only tested: the default and allowed levels, which way is
worse, and which values reach a level or are clear of it. Some tests work out each minute's specials
from that table and a twin anemometer, and expect polling to give just those. They do that for the
built-in day, and for wild weather while the levels keep changing.

### Polling
It's proved that:
- Within one run, reports are numbered from 1 as they're issued, and keep their numbers.
- Asking for any of the latest 10,000 gives that report and those after it, up to 100, with none
  skipped or repeated. An older number is refused as expired, with the oldest that's kept.

### The rest
Everything else is only tested. That includes reading commands and scripts, passing each command to
the station, keeping pace with the real clock, and the text of each reply, down to the word
`missing`. It also includes the simulated sensors: that their faults get samples rejected, that
scripted gusts stay under 250 knots, and that the gauge hands over all of its bucket's tips.
