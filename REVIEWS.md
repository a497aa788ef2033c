# Reviews

## 2027-01-07, second review, at 97a3c42

I looked where the review below didn't, and found two bugs: another slow download, and a valid filter that's refused. I saw no wrong value, lost reading or panic. The code hasn't changed since that review, so its bug is still open.

### Bug 1: a download with `time = …` takes minutes if clocks were stuck at that time

Input, on Postgres 15 with its default settings and 4 cores:
1. Versions 1 and 2 each have eight 8-bit fields. Five sensors whose clocks were never set upload 908,000 frames in all, each at time 0, and 760,000 of them of version 1. That's 7.3 million of the table's 15 million readings.
2. Run `vacuum analyze reading`, so that this isn't the case in the review below.
3. Download with `filter=time = 1970-01-01T00:00:00Z`, while nothing else is running.

The right answer is the file in seconds, since `to=1970-01-01T00:00:01Z` chooses the same readings. NOTES.md allows for a stuck clock, and its advice for a slow filter is to give a time range, which this does.

The files had the right number of rows, but took this long:

| Download | With `to` | With the filter |
|-|-|-|
| `GET /readings.csv` | 12 s | 196 s |
| `GET /schemas/1/readings.csv` | 9 s | 307 s |

The time grows with the square of the download. With 2.4 million readings at that time, `GET /readings.csv` took 3 s with `to` and 21 s with the filter. So it takes millions of readings of one second to matter. `time <= 1970-01-01T00:00:00Z` was as fast as `to`.

### Bug 2: a filter that begins with a number like 47.0000001 is refused as a bad time

Input: a field `lat` has 32 bits, is signed and has the scale 1e-7, and its readings are 0.0000000 and 47.0000005. Search with the filter `47.0000001 < value`, or with `-0.0000001 < value and value < 0.0000001`.

The right answers are the second reading and the first. Neither filter has a time in it, and NOTES.md says that a filter compares all of a value's places. `value > 47.0000001`, `(47.0000001 < value)` and `-0.000001 < value` are all accepted.

Both got 400, "a time in a filter can't be less than a microsecond after a whole second", from all three routes for readings and from `POST /searches`.

### For the owner to decide

I saw each of these happen, and don't count them as bugs.
- **Restoring a backup brings back a sensor's key that was revoked since,** and it can upload again. README.md says nothing of backups. `stet doc SQL-OPERATIONS.backups` has the steps to take after a restore.
- **`GET /healthz` answers 200 while the database is unreachable,** and uploads and searches get 503. A monitor that watches it sees no outage.
- **Operators' slow searches hold up uploads.** With 10 million readings and 40 searches for `value > 1000` at once, a one-frame upload took 7 s. Beside four such searches, it took 0.1 s.
- **Held frames are decoded ever more slowly while the database has a long transaction open,** as it does during `pg_dump`. A backlog of 2 million one-field frames took 154 s without one. With one, only a fifth was done after 180 s, and the rate had fallen from 13,000 frames a second to 1,200. It recovered once the transaction had ended.
- **While an older copy is still serving, it gives 500 to a retry of a batch that the new one stored.** I saw that with 9544140, from before frames were held.

### What else I tried

All of it ran against the built program.
- **Losing the database.** Eight sensors uploaded to two copies while versions were registered, and connections were cut at random, lost the replies to their commits, went silent or were refused, and Postgres crashed three times. In each of two runs, all of some 520,000 readings were there once and exact, and no frame stayed held. In the run that checked downloads, 105 were complete, and the other 53 got 503 or were broken off.
- **Upgrading from 9544140** with 3 million readings, while the old copy took uploads. I killed the new copy as it built its index, and then started two at once. The index was rebuilt, no upload failed, and old receipts, sessions, cursors and saved searches still worked.
- **A dump and restore,** which kept held frames, their order, and idempotency keys.
- **6,000 random filters** against exact arithmetic of my own, with 64-bit values, extreme scales, time zones, `not`, `in`, `like` and `contains`. All that were accepted gave the right readings. The refusals were for times in quotes, or had bug 2's message.
- **1,100 sensors** with keys from one person, who then changed their password. They sent 11,000 batches, 200 at a time, and all were stored.
- Chunked, empty, compressed and cut-off bodies, odd content types and idempotency keys, another route's cursor, names that differ only in case, and removing a person during their download.

I didn't try a pooler, a failover to a standby, or opening a file in a spreadsheet.

## 2027-01-07, at 7e8d266

I found one bug, which is a slow download. I saw no wrong value, lost reading or panic.

### Bug: a download of two new sensors takes minutes, where each alone takes seconds

Input, on Postgres 15 with its default settings and 4 cores:
1. Version 2 has eight 8-bit fields. The database has 22 million readings, nearly all from 24 sensors that send a frame of version 2 each minute from 1800000000. Autovacuum has analyzed the table.
2. Add the sensors `east` and `west`. Each uploads 120,000 frames of version 2, one a minute from that same time, in 30 batches. That's 1.92 million readings in all.
3. Download with `filter=sensor in ("east","west")`, while nothing else is running.

The right answer is the file in seconds, since it has just the readings of `sensor=east` and `sensor=west`. README.md gives this form as its example of a filter, and NOTES.md's advice for a slow one is to name a sensor, which this does.

The files had the right number of rows, but took this long:

| Download | `sensor=east` | The filter | The filter, after `analyze reading` by hand |
|-|-|-|-|
| `GET /readings.csv` | 4 s, as did `west` | 146 s, and 138 s when repeated | 19 s |
| `GET /schemas/2/readings.csv` | 3 s | 153 s | 17 s |

It was still as slow 15 minutes after the uploads, since they were under the tenth of the table that makes autovacuum analyze it. The time grows faster than the download: 0.9 million readings of a new sensor, in a table of 12 million, took 36 s with such a filter and 3 s with `sensor=`.

### For the owner to decide

NOTES.md names each of these, so they aren't counted as bugs. I saw each happen.
- **A row of a download by field can mix two frames' values, with no warning.** A chart of one field against another then has points that were never measured. README.md's "Downloading by field" doesn't say so.
  - One sensor sent two different one-frame batches for the same second, at the same moment, 400 times. The 800 frames of eight fields gave 913 rows, of which 108 mixed two frames and 195 had gaps. With two batches of 3,000 frames from a stuck clock, 3,199 of 6,865 rows were mixed.
  - It doesn't take overlapping uploads. The frames `a=9, b=1` and `a=2, b=8` of one second, with the filter `value > 4`, give the one row `9,8`.
- **A marker for a version with too few fields goes unnoticed.** A 4-byte frame under a 2-byte version gave two readings and a clean receipt. Readings can't be deleted, and the other bytes aren't kept.
- **`time <= 2027-01-15` leaves out that day's readings** after midnight, with no warning.
- **A batch under an idempotency key that was used in the last day gets 409.** A device that counts from 1 again after a restart has to pick other keys, or wait a day.
- **Fields called `1pm`, `10:30 am` or `mai-1` get no `'`,** so a spreadsheet may turn them into times or dates. I opened none in a spreadsheet.
- **A batch that names 2,200 of the largest versions gets 500,** which says that it "may have been done". Nothing was stored, and the server went on. No real sensor is likely to send one.

### What else I tried

All of it ran against the built program.
- 37 odd field names, 15 scales at and beyond the limits, the first and last times, about 70 filters and 30 malformed query strings.
- Strangers, sensors' keys and operators on others' routes, another person's saved search, and removing the engineer who issued a key.
- Idempotency keys that were repeated, or reused for another sensor or version. Eight copies of one upload at once, four new keys at once, and 6,000 uploads from 24 sensors across a registration.
- Killing a second copy of the server eight times during uploads and a registration, with the database in another time zone and date style. All 22,762 whole frames of two random schemas matched a decoder of my own, once each. A download was broken off when its server was killed.
- Uploads at 30 to 7,000 bytes a second, and slow or stalled downloads.
- About 70 timed downloads from 9 to 24 million readings, including 800,000 held readings of one time. With 24 sensors sending batches of 32,000 readings at once, 2 of 624 ran out of their 30 s and got 503.

I didn't try losing the database, or upgrading from an older build.
