# Reviews

## 2027-01-07, at 7e8d266

I found one bug, which is a slow download. I saw no wrong value, lost reading or panic.

### Bug: a download of two new sensors takes minutes, where each alone takes seconds

Input, on Postgres 15 with its default settings and 4 cores:
1. Version 2 has eight 8-bit fields. The database has 22 million readings, nearly all from 24 sensors that send a frame of version 2 each minute from 1800000000. Autovacuum has analyzed the table.
2. Add the sensors `east` and `west`. Each uploads 120,000 frames of version 2, one a minute from that same time, in 30 batches. That's 1.92 million readings in all.
3. Download with `filter=sensor in ("east","west")`, while nothing else is running.

The right answer is the file in seconds, since it has just the readings of `sensor=east` and `sensor=west`. README.md gives this form as its example of a filter, and NOTES.md's advice for a slow one is to name a sensor, which this does.

The files had the right number of rows, but took this long:

| Download | `sensor=east` | The filter | The filter, after `analyze reading` by hand |
|-|-|-|-|
| `GET /readings.csv` | 4 s, as did `west` | 146 s, and 138 s when repeated | 19 s |
| `GET /schemas/2/readings.csv` | 3 s | 153 s | 17 s |

It was still as slow 15 minutes after the uploads, since they were under the tenth of the table that makes autovacuum analyze it. The time grows faster than the download: 0.9 million readings of a new sensor, in a table of 12 million, took 36 s with such a filter and 3 s with `sensor=`.

### For the owner to decide

NOTES.md names each of these, so they aren't counted as bugs. I saw each happen.
- **A row of a download by field can mix two frames' values, with no warning.** A chart of one field against another then has points that were never measured. README.md's "Downloading by field" doesn't say so.
  - One sensor sent two different one-frame batches for the same second, at the same moment, 400 times. The 800 frames of eight fields gave 913 rows, of which 108 mixed two frames and 195 had gaps. With two batches of 3,000 frames from a stuck clock, 3,199 of 6,865 rows were mixed.
  - It doesn't take overlapping uploads. The frames `a=9, b=1` and `a=2, b=8` of one second, with the filter `value > 4`, give the one row `9,8`.
- **A marker for a version with too few fields goes unnoticed.** A 4-byte frame under a 2-byte version gave two readings and a clean receipt. Readings can't be deleted, and the other bytes aren't kept.
- **`time <= 2027-01-15` leaves out that day's readings** after midnight, with no warning.
- **A batch under an idempotency key that was used in the last day gets 409.** A device that counts from 1 again after a restart has to pick other keys, or wait a day.
- **Fields called `1pm`, `10:30 am` or `mai-1` get no `'`,** so a spreadsheet may turn them into times or dates. I opened none in a spreadsheet.
- **A batch that names 2,200 of the largest versions gets 500,** which says that it "may have been done". Nothing was stored, and the server went on. No real sensor is likely to send one.

### What else I tried

All of it ran against the built program.
- 37 odd field names, 15 scales at and beyond the limits, the first and last times, about 70 filters and 30 malformed query strings.
- Strangers, sensors' keys and operators on others' routes, another person's saved search, and removing the engineer who issued a key.
- Idempotency keys that were repeated, or reused for another sensor or version. Eight copies of one upload at once, four new keys at once, and 6,000 uploads from 24 sensors across a registration.
- Killing a second copy of the server eight times during uploads and a registration, with the database in another time zone and date style. All 22,762 whole frames of two random schemas matched a decoder of my own, once each. A download was broken off when its server was killed.
- Uploads at 30 to 7,000 bytes a second, and slow or stalled downloads.
- About 70 timed downloads from 9 to 24 million readings, including 800,000 held readings of one time. With 24 sensors sending batches of 32,000 readings at once, 2 of 624 ran out of their 30 s and got 503.

I didn't try losing the database, or upgrading from an older build.
