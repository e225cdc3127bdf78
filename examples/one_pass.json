{
  "start": "2027-01-08T00:00:00Z",
  "end": "2027-01-08T06:00:00Z",
  "antennas": [
    {"name": "roof", "turn_seconds": 45,
     "outages": [{"start": "2027-01-08T02:08:00Z", "end": "2027-01-08T02:30:00Z"}]}
  ],
  "satellites": [
    {"name": "aurora", "recorder_bytes": 2000000, "stored_bytes": 500000, "data": [
      {"name": "magnetometer", "bytes_per_second": 100},
      {"name": "photo", "at": "2027-01-08T01:15:00Z", "bytes": 1000000,
       "priority": 5, "due": "2027-01-08T03:00:00Z"}
    ]}
  ],
  "passes": [
    {"satellite": "aurora", "antenna": "roof",
     "start": "2027-01-08T02:00:00Z", "end": "2027-01-08T02:10:00Z",
     "rates": [{"bytes_per_second": 1200}, {"after_seconds": 150, "bytes_per_second": 4800}]}
  ],
  "commands": [{"name": "set clock", "satellite": "aurora", "seconds": 60}]
}
