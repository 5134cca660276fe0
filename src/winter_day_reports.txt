1 ROUTINE day=1 time=01:00:00 wind_dir=360 wind_kt=6 gust_kt=none peak_kt=6 pressure_hpa=1007.7 sky=clear rain_mm_h=0.0 rain_mm=0.0 tips=none rejected_tips=0 hour_peak_kt=7 hour_peak_dir=341 hour_peak_time=00:11:25 notes=none
2 ROUTINE day=1 time=02:00:00 wind_dir=005 wind_kt=5 gust_kt=none peak_kt=6 pressure_hpa=1007.3 sky=clear rain_mm_h=0.0 rain_mm=0.0 tips=none rejected_tips=0 hour_peak_kt=6 hour_peak_dir=356 hour_peak_time=01:11:55 notes=none
3 ROUTINE day=1 time=03:00:00 wind_dir=015 wind_kt=2 gust_kt=none peak_kt=2 pressure_hpa=1007.0 sky=clear rain_mm_h=0.0 rain_mm=0.0 tips=none rejected_tips=0 hour_peak_kt=6 hour_peak_dir=019 hour_peak_time=02:01:30 notes=pressure:spike
4 ROUTINE day=1 time=04:00:00 wind_dir=calm wind_kt=0 gust_kt=none peak_kt=0 pressure_hpa=1006.7 sky=clear rain_mm_h=0.0 rain_mm=0.0 tips=none rejected_tips=0 hour_peak_kt=2 hour_peak_dir=024 hour_peak_time=03:01:10 notes=none
5 SPECIAL day=1 time=04:06:00 wind_dir=calm wind_kt=0 gust_kt=none peak_kt=0 pressure_hpa=1006.6 sky=BKN003 rain_mm_h=0.0 reasons=low_ceiling:began levels=low_ceiling:500 notes=none
6 ROUTINE day=1 time=05:00:00 wind_dir=154 wind_kt=1 gust_kt=none peak_kt=2 pressure_hpa=1006.3 sky=OVC003 rain_mm_h=0.0 rain_mm=0.0 tips=none rejected_tips=0 hour_peak_kt=2 hour_peak_dir=154 hour_peak_time=04:59:10 notes=none
7 ROUTINE day=1 time=06:00:00 wind_dir=missing wind_kt=missing gust_kt=missing peak_kt=missing pressure_hpa=1006.0 sky=missing rain_mm_h=0.0 rain_mm=0.0 tips=none rejected_tips=0 hour_peak_kt=missing hour_peak_dir=missing hour_peak_time=missing notes=wind:stuck,cloud:stuck
8 ROUTINE day=1 time=07:00:00 wind_dir=157 wind_kt=8 gust_kt=none peak_kt=9 pressure_hpa=1003.9 sky=OVC003 rain_mm_h=0.0 rain_mm=0.0 tips=none rejected_tips=0 hour_peak_kt=missing hour_peak_dir=missing hour_peak_time=missing notes=wind:stuck,cloud:stuck
9 SPECIAL day=1 time=07:17:00 wind_dir=160 wind_kt=9 gust_kt=none peak_kt=9 pressure_hpa=1003.3 sky=BKN009 rain_mm_h=0.0 reasons=low_ceiling:eased levels=low_ceiling:1000 notes=wind:stuck
10 ROUTINE day=1 time=08:00:00 wind_dir=167 wind_kt=10 gust_kt=none peak_kt=12 pressure_hpa=1001.7 sky=BKN011 rain_mm_h=0.0 rain_mm=0.0 tips=none rejected_tips=0 hour_peak_kt=12 hour_peak_dir=178 hour_peak_time=07:59:10 notes=none
11 SPECIAL day=1 time=08:46:00 wind_dir=174 wind_kt=12 gust_kt=none peak_kt=15 pressure_hpa=1000.0 sky=FEW015,BKN040,OVC119 rain_mm_h=0.0 reasons=low_ceiling:ended levels=none notes=none
12 ROUTINE day=1 time=09:00:00 wind_dir=173 wind_kt=13 gust_kt=none peak_kt=16 pressure_hpa=999.5 sky=FEW015,SCT040,OVC120 rain_mm_h=0.0 rain_mm=0.0 tips=none rejected_tips=0 hour_peak_kt=16 hour_peak_dir=184 hour_peak_time=08:57:05 notes=none
13 ROUTINE day=1 time=10:00:00 wind_dir=181 wind_kt=15 gust_kt=none peak_kt=21 pressure_hpa=997.4 sky=SCT015,BKN040,OVC121 rain_mm_h=0.0 rain_mm=0.0 tips=none rejected_tips=0 hour_peak_kt=21 hour_peak_dir=181 hour_peak_time=09:52:15 notes=none
14 ROUTINE day=1 time=11:00:00 wind_dir=188 wind_kt=18 gust_kt=none peak_kt=25 pressure_hpa=995.2 sky=FEW015,BKN040,OVC120 rain_mm_h=1.2 rain_mm=1.4 tips=1-7 rejected_tips=0 hour_peak_kt=25 hour_peak_dir=189 hour_peak_time=10:54:10 notes=none
15 SPECIAL day=1 time=11:56:00 wind_dir=201 wind_kt=25 gust_kt=none peak_kt=32 pressure_hpa=993.2 sky=SCT018,OVC035 rain_mm_h=missing reasons=high_wind:began levels=high_wind:25 notes=rain:silent
16 ROUTINE day=1 time=12:00:00 wind_dir=199 wind_kt=25 gust_kt=none peak_kt=31 pressure_hpa=993.1 sky=SCT018,OVC035 rain_mm_h=missing rain_mm=missing tips=8-13 rejected_tips=0 hour_peak_kt=32 hour_peak_dir=200 hour_peak_time=11:47:15 notes=rain:silent
17 ROUTINE day=1 time=13:00:00 wind_dir=213 wind_kt=26 gust_kt=none peak_kt=33 pressure_hpa=990.9 sky=SCT018,OVC035 rain_mm_h=1.2 rain_mm=missing tips=14-22 rejected_tips=3 hour_peak_kt=33 hour_peak_dir=201 hour_peak_time=12:54:15 notes=rain:silent
18 SPECIAL day=1 time=13:24:00 wind_dir=210 wind_kt=24 gust_kt=34 peak_kt=34 pressure_hpa=990.0 sky=SCT018,OVC035 rain_mm_h=3.6 reasons=low_pressure:began levels=high_wind:25,low_pressure:990 notes=none
19 SPECIAL day=1 time=13:41:00 wind_dir=211 wind_kt=25 gust_kt=35 peak_kt=35 pressure_hpa=989.4 sky=SCT018,OVC035 rain_mm_h=4.8 reasons=strong_gusts:began levels=high_wind:25,strong_gusts:35,low_pressure:990 notes=none
20 ROUTINE day=1 time=14:00:00 wind_dir=215 wind_kt=27 gust_kt=39 peak_kt=39 pressure_hpa=988.7 sky=SCT018,OVC035 rain_mm_h=3.6 rain_mm=4.0 tips=23-42 rejected_tips=0 hour_peak_kt=39 hour_peak_dir=203 hour_peak_time=13:58:50 notes=none
21 SPECIAL day=1 time=14:43:00 wind_dir=218 wind_kt=32 gust_kt=44 peak_kt=44 pressure_hpa=987.2 sky=FEW007,SCT018,OVC035 rain_mm_h=9.6 reasons=heavy_rain:began levels=high_wind:25,strong_gusts:35,heavy_rain:8,low_pressure:990 notes=none
22 SPECIAL day=1 time=14:44:00 wind_dir=222 wind_kt=34 gust_kt=46 peak_kt=46 pressure_hpa=987.1 sky=SCT007,SCT018,OVC035 rain_mm_h=12.0 reasons=high_wind:worsened levels=high_wind:34,strong_gusts:35,heavy_rain:8,low_pressure:990 notes=none
23 SPECIAL day=1 time=14:47:00 wind_dir=221 wind_kt=32 gust_kt=46 peak_kt=46 pressure_hpa=987.0 sky=BKN007,BKN018,OVC035 rain_mm_h=16.8 reasons=low_ceiling:began levels=high_wind:34,strong_gusts:35,low_ceiling:1000,heavy_rain:8,low_pressure:990 notes=none
24 SPECIAL day=1 time=14:49:00 wind_dir=220 wind_kt=33 gust_kt=46 peak_kt=46 pressure_hpa=986.9 sky=BKN007,BKN020,OVC036 rain_mm_h=20.4 reasons=heavy_rain:worsened levels=high_wind:34,strong_gusts:35,low_ceiling:1000,heavy_rain:20,low_pressure:990 notes=none
25 ROUTINE day=1 time=15:00:00 wind_dir=223 wind_kt=33 gust_kt=47 peak_kt=47 pressure_hpa=986.6 sky=BKN007,OVC020 rain_mm_h=21.6 rain_mm=10.0 tips=43-92 rejected_tips=0 hour_peak_kt=47 hour_peak_dir=217 hour_peak_time=14:52:20 notes=none
26 SPECIAL day=1 time=15:45:00 wind_dir=303 wind_kt=29 gust_kt=42 peak_kt=42 pressure_hpa=988.8 sky=SCT007,SCT020,BKN025,OVC080 rain_mm_h=2.4 reasons=heavy_rain:eased levels=high_wind:34,strong_gusts:35,low_ceiling:1000,heavy_rain:8,low_pressure:990 notes=wind:spike
27 SPECIAL day=1 time=15:49:00 wind_dir=303 wind_kt=28 gust_kt=42 peak_kt=42 pressure_hpa=989.0 sky=FEW007,BKN025,BKN080 rain_mm_h=1.2 reasons=heavy_rain:ended levels=high_wind:34,strong_gusts:35,low_ceiling:1000,low_pressure:990 notes=wind:spike
28 SPECIAL day=1 time=15:56:00 wind_dir=305 wind_kt=27 gust_kt=43 peak_kt=43 pressure_hpa=989.4 sky=BKN025,BKN079 rain_mm_h=1.2 reasons=low_ceiling:ended levels=high_wind:34,strong_gusts:35,low_pressure:990 notes=wind:spike
29 ROUTINE day=1 time=16:00:00 wind_dir=302 wind_kt=26 gust_kt=43 peak_kt=43 pressure_hpa=989.6 sky=BKN025,BKN080 rain_mm_h=2.4 rain_mm=12.0 tips=93-152 rejected_tips=0 hour_peak_kt=48 hour_peak_dir=234 hour_peak_time=15:00:10 notes=wind:spike
30 SPECIAL day=1 time=16:02:00 wind_dir=305 wind_kt=27 gust_kt=41 peak_kt=41 pressure_hpa=989.7 sky=BKN025,BKN080 rain_mm_h=1.2 reasons=high_wind:eased levels=high_wind:25,strong_gusts:35,low_pressure:990 notes=wind:spike
31 SPECIAL day=1 time=16:37:00 wind_dir=312 wind_kt=24 gust_kt=36 peak_kt=36 pressure_hpa=991.5 sky=BKN025,BKN079 rain_mm_h=1.2 reasons=low_pressure:ended levels=high_wind:25,strong_gusts:35 notes=none
32 ROUTINE day=1 time=17:00:00 wind_dir=311 wind_kt=21 gust_kt=34 peak_kt=34 pressure_hpa=992.8 sky=BKN025,BKN080 rain_mm_h=2.4 rain_mm=2.0 tips=153-162 rejected_tips=0 hour_peak_kt=41 hour_peak_dir=294 hour_peak_time=16:00:10 notes=none
33 SPECIAL day=1 time=17:40:00 wind_dir=318 wind_kt=18 gust_kt=30 peak_kt=30 pressure_hpa=994.9 sky=BKN025,BKN080 rain_mm_h=0.0 reasons=high_wind:ended levels=strong_gusts:35 notes=none
34 SPECIAL day=1 time=17:59:00 wind_dir=317 wind_kt=18 gust_kt=28 peak_kt=28 pressure_hpa=995.9 sky=BKN025,BKN080 rain_mm_h=0.0 reasons=strong_gusts:ended levels=none notes=none
35 ROUTINE day=1 time=18:00:00 wind_dir=319 wind_kt=17 gust_kt=28 peak_kt=28 pressure_hpa=995.9 sky=BKN025,BKN080 rain_mm_h=0.0 rain_mm=0.0 tips=none rejected_tips=0 hour_peak_kt=34 hour_peak_dir=303 hour_peak_time=17:03:35 notes=none
36 ROUTINE day=1 time=19:00:00 wind_dir=323 wind_kt=15 gust_kt=none peak_kt=22 pressure_hpa=998.0 sky=BKN025,BKN079 rain_mm_h=0.0 rain_mm=0.0 tips=none rejected_tips=0 hour_peak_kt=27 hour_peak_dir=325 hour_peak_time=18:00:55 notes=none
37 ROUTINE day=1 time=20:00:00 wind_dir=334 wind_kt=11 gust_kt=none peak_kt=16 pressure_hpa=1000.0 sky=FEW035 rain_mm_h=0.0 rain_mm=0.0 tips=none rejected_tips=0 hour_peak_kt=21 hour_peak_dir=323 hour_peak_time=19:02:30 notes=none
38 ROUTINE day=1 time=21:00:00 wind_dir=337 wind_kt=9 gust_kt=none peak_kt=10 pressure_hpa=1002.0 sky=FEW035 rain_mm_h=0.0 rain_mm=missing tips=163-242 rejected_tips=80 hour_peak_kt=14 hour_peak_dir=329 hour_peak_time=20:06:25 notes=rain:spike
39 ROUTINE day=1 time=22:00:00 wind_dir=344 wind_kt=8 gust_kt=none peak_kt=9 pressure_hpa=1003.9 sky=FEW035 rain_mm_h=0.0 rain_mm=0.0 tips=none rejected_tips=0 hour_peak_kt=10 hour_peak_dir=345 hour_peak_time=21:04:50 notes=none
40 ROUTINE day=1 time=23:00:00 wind_dir=347 wind_kt=7 gust_kt=none peak_kt=8 pressure_hpa=1006.0 sky=clear rain_mm_h=0.0 rain_mm=0.0 tips=none rejected_tips=0 hour_peak_kt=9 hour_peak_dir=344 hour_peak_time=22:05:30 notes=none
41 ROUTINE day=2 time=00:00:00 wind_dir=351 wind_kt=6 gust_kt=none peak_kt=7 pressure_hpa=1007.9 sky=clear rain_mm_h=0.0 rain_mm=0.0 tips=none rejected_tips=0 hour_peak_kt=8 hour_peak_dir=350 hour_peak_time=23:04:20 notes=none
