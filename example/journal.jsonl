{"type": "started", "at": "2026-03-02T00:00:00Z", "folder": "/office", "settle": 30, "survey_every": 60}
{"type": "watched", "from": "2026-03-02T00:00:00Z", "to": "2026-03-05T16:03:00Z"}
{"type": "watched", "from": "2026-03-05T16:58:00Z", "to": "2026-03-14T00:00:00Z"}
{"type": "updated", "at": "2026-03-02T09:00:00Z", "file": "enroll_2026-03-02.csv"}
{"type": "updated", "at": "2026-03-02T09:10:00Z", "file": "census.pdf"}
{"type": "updated", "at": "2026-03-03T13:35:00Z", "file": "enroll_2026-03-03.csv"}
{"type": "updated", "at": "2026-03-03T13:45:00Z", "file": "census.pdf"}
{"type": "updated", "at": "2026-03-04T11:02:00Z", "file": "enroll_2026-03-04.csv"}
{"type": "updated", "at": "2026-03-04T11:12:00Z", "file": "census.pdf"}
{"type": "updated", "at": "2026-03-05T15:58:00Z", "file": "enroll_2026-03-05.csv"}
{"type": "updated", "at": "2026-03-06T08:11:00Z", "file": "enroll_2026-03-06.csv"}
{"type": "updated", "at": "2026-03-06T08:21:00Z", "file": "census.pdf"}
{"type": "updated", "at": "2026-03-07T12:17:00Z", "file": "enroll_2026-03-07.csv"}
{"type": "updated", "at": "2026-03-07T12:27:00Z", "file": "census.pdf"}
{"type": "updated", "at": "2026-03-08T16:53:00Z", "file": "enroll_2026-03-08.csv"}
{"type": "updated", "at": "2026-03-08T17:03:00Z", "file": "census.pdf"}
{"type": "updated", "at": "2026-03-09T10:04:00Z", "file": "enroll_2026-03-09.csv"}
