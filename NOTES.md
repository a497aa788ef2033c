# Notes

## What must always hold
1. A reading is exactly what the sensor sent: the number whose w-bit form is the field's bits, at any offset, times the field's scale with no rounding, for every scale that's accepted. So a signed field keeps its sign, and an unsigned one is never negative.
2. Each frame is decoded with the version in effect at its place in the batch, never a later one.
3. A frame whose fields would run past its end leaves no readings at all, and doesn't cost the other frames theirs.
4. A batch is stored whole or not at all, with its held frames, and a retry with the same idempotency key isn't stored twice.
5. A reading or a registered version is never changed or deleted.
6. A sensor's key only uploads that sensor's frames. A revocation that's answered with 204 has left the sensor without a working key, and a revoked key stores nothing more. Frames that it sent while it worked stay held, and are still decoded.
7. A held frame is never lost or decoded twice. It's decoded once, or it stays listed until an engineer discards it, and then it's never decoded. None waits forever for a registered version, even if its upload and the registration overlapped.
8. A held frame gives exactly the readings that it would have given at upload. They appear together, at the moment when it stops being held.
9. A search or a download has every reading that matches, once, and no others. It never ignores a condition that it was given.
10. A filter isn't refused for a time that it doesn't have.
11. In a download by field, a row has one frame's sensor and time, all of that frame's matching values and no others, whatever the conditions are and however uploads overlapped. It has as many cells as the header, and each value is in its own field's column, with exactly the digits that `GET /readings.csv` gives it. The one exception is that frames which an older build stored may share a row, if they have the same sensor and time.

## Other rules

### Versions, sensors and people
- A version is 0 to 65,535, and has 1 to 500 fields, whose names differ and have 1 to 64 characters.
- A scale with 19 digits is accepted if they're at most 9223372036854775807. One with more, with over 36 places or with an exponent of over three digits gets 400.
- A sensor's name has 1 to 64 ASCII letters, digits, hyphens or underscores. A sensor is never renamed or removed.
- An admin adds only operators and engineers. To add another admin, start the server with a new ADMIN_NAME.

### Uploads
- Spare bits and bytes after a frame's last field are ignored, so a sensor that names a version with too few fields goes unnoticed.
- A frame's time is the sensor's word, and isn't compared with the server's clock.
- Held frames don't count toward a batch's 100,000 readings, then or later. A registered version counts toward its 1,000 even if no frame follows the marker. A batch that's over both limits gets `too_many_versions`.
- An upload counts toward its sensor's four from when its whole body has arrived until it ends, however it ends. A retry counts too, and can get 429 though its batch is stored. Decoding held frames doesn't count. The 429's `Retry-After` is 1 second, and a revoked key gets 401 instead.
- There's no quota on what a sensor stores or has held, since a backlog has to get through. The remedy for a stolen key is to revoke it, and to discard its held frames.

### Sensors' keys
- A sensor has one key at a time. A new key ends the old one.
- Revoking a key waits for uploads that are under way, but not for a body that's still arriving. That upload stores nothing. If its body took over 3 s, it gets 503 with `Retry-After` in place of 401, and its retry gets 401.

### Idempotency keys
An idempotency key belongs to the sensor or the engineer who sent it, and lasts for a day. A sensor's outlast a revocation.
- A repeated batch gets the first reply, whatever has become of its held frames, so rejected frames are sent again under a new idempotency key. A reply from before frames were held has no `held`, and may list frames as `unknown_version`. A different batch gets 409 and stores nothing, even from a replacement device. A batch that's sent twice with no idempotency key is stored twice.
- A repeated discard gets 204, and discards nothing more.
- A repeated revocation ends no key. It gets 204 if the sensor has none, and 409 if it has a newer one, which only a new idempotency key ends.

### Held frames
- Held frames don't expire.
- A registration's reply doesn't wait for decoding. Versions take turns, of 250 frames or about 2,500 readings at most, so one's backlog doesn't hold up another's.
- `GET /held` counts each frame on its page, and has 30 s for that, which is enough for some tens of millions. A later page of a pair's frames may be empty, and only gets 404 if the pair has none left.
- A discard has 30 minutes, and takes all of a pair's frames or none. Frames that arrive later are held as usual. If their version is being decoded, the discard waits for the turns that are under way, and the version's other frames then wait until it ends.

### Searches and downloads
- Everyone who's signed in sees all readings.
- Readings of one sensor, version and time are in the order in which their frames were uploaded. So a held frame's come before those of a later upload, even if that was decoded first. Among one batch's readings of the same time, those of its held frames come last.
- A saved search is its owner's alone, and is deleted with their account. Each person can have 1,000, with different names of 1 to 100 characters and filters of up to 10,000. Their ids come from one counter, so a gap shows how many the others have saved.
- A search can make 499 comparisons in all, counting an `in` and each of its values, and gets 400 beyond that. A filter compares all of a value's places.
- `from` and `to` are read to the nanosecond. A filter gets 400 if it has a time that's less than a microsecond after a whole second. A date in a filter is its midnight in UTC, so `time <= 2027-01-15` leaves out nearly all of that day.
- A download has no size limit. Neither it nor a search of several pages is a snapshot. Each has every match that was stored when it began, and may have some that were stored since, even part of a batch.
- Finding a page of a search or a download can take 30 s at most, so a filter that has to read a large table may need a sensor, a field or a time range too.
- A download's time grows in step with the readings that it has to look through, whether or not the table has been analyzed. Where one second has over 5,000 matches, that may be all of that second's readings.
- A download that fails partway is broken off, so the client gets an error and not a shorter file. So is a removed person's, within 30 s.
- In a download, a name that a spreadsheet would run, or turn into a number or a date, has a ' before it, as `007` and `oct-1` do. Only English months are known, and a time with am or pm isn't marked. Values have all their digits, though a spreadsheet may round those of over 15.
