{
  "start": "1970-01-01T00:01:00Z",
  "end": "1970-01-01T01:00:00Z",
  "antennas": [
    {"name": "roof", "turn_seconds": 30},
    {"name": "dish", "turn_seconds": 45, "can_command": false}
  ],
  "satellites": [
    {"name": "ada", "recorder_bytes": 2500, "stored_bytes": 400, "data": [
      {"name": "health", "bytes_per_second": 1},
      {"name": "photo", "at": "1970-01-01T00:05:00Z", "bytes": 2000}
    ]},
    {"name": "bee", "recorder_bytes": 100, "stored_bytes": 70}
  ],
  "passes": [
    {"satellite": "ada", "antenna": "roof", "start": "1970-01-01T00:10:00Z", "end": "1970-01-01T00:12:00Z",
     "rates": [{"after_seconds": 0, "bytes_per_second": 10}, {"after_seconds": 60, "bytes_per_second": 20}]},
    {"satellite": "bee", "antenna": "dish", "start": "1970-01-01T00:00:00Z", "end": "1970-01-01T00:02:00Z",
     "rates": [{"bytes_per_second": 7}]}
  ],
  "commands": [
    {"name": "reset", "satellite": "ada", "seconds": 20, "end": "1970-01-01T00:30:00Z"}
  ]
}
