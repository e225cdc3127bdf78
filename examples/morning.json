{
  "start": "2027-01-08T00:00:00Z",
  "end": "2027-01-08T12:00:00Z",
  "antennas": [
    {"name": "roof", "turn_seconds": 45},
    {"name": "dish", "turn_seconds": 90, "can_command": false}
  ],
  "satellites": [
    {"name": "aurora", "recorder_bytes": 4000000, "stored_bytes": 2500000, "data": [
      {"name": "magnetometer", "bytes_per_second": 140}
    ]},
    {"name": "borealis", "recorder_bytes": 2000000, "stored_bytes": 1500000, "data": [
      {"name": "housekeeping", "bytes_per_second": 20},
      {"name": "storm survey", "start": "2027-01-08T05:00:00Z", "end": "2027-01-08T06:00:00Z", "bytes_per_second": 400}
    ]},
    {"name": "cirrus", "recorder_bytes": 32000000, "data": [
      {"name": "glacier photo", "at": "2027-01-08T01:15:00Z", "bytes": 16000000},
      {"name": "delta photo", "at": "2027-01-08T07:40:00Z", "bytes": 24000000}
    ]}
  ],
  "passes": [
    {"satellite": "aurora", "antenna": "roof", "start": "2027-01-08T02:00:00Z", "end": "2027-01-08T02:10:00Z",
     "rates": [{"after_seconds": 0, "bytes_per_second": 1200},
               {"after_seconds": 150, "bytes_per_second": 9600},
               {"after_seconds": 450, "bytes_per_second": 1200}]},
    {"satellite": "borealis", "antenna": "roof", "start": "2027-01-08T02:04:00Z", "end": "2027-01-08T02:13:00Z",
     "rates": [{"after_seconds": 0, "bytes_per_second": 2400},
               {"after_seconds": 120, "bytes_per_second": 4800},
               {"after_seconds": 420, "bytes_per_second": 2400}]},
    {"satellite": "cirrus", "antenna": "dish", "start": "2027-01-08T03:30:00Z", "end": "2027-01-08T03:38:00Z",
     "rates": [{"after_seconds": 0, "bytes_per_second": 20000},
               {"after_seconds": 120, "bytes_per_second": 60000},
               {"after_seconds": 360, "bytes_per_second": 20000}]},
    {"satellite": "cirrus", "antenna": "roof", "start": "2027-01-08T03:29:00Z", "end": "2027-01-08T03:39:00Z",
     "rates": [{"after_seconds": 0, "bytes_per_second": 1200}]},
    {"satellite": "aurora", "antenna": "roof", "start": "2027-01-08T08:20:00Z", "end": "2027-01-08T08:29:00Z",
     "rates": [{"after_seconds": 0, "bytes_per_second": 1200},
               {"after_seconds": 120, "bytes_per_second": 9600},
               {"after_seconds": 420, "bytes_per_second": 1200}]},
    {"satellite": "borealis", "antenna": "roof", "start": "2027-01-08T09:55:00Z", "end": "2027-01-08T10:04:00Z",
     "rates": [{"after_seconds": 0, "bytes_per_second": 2400},
               {"after_seconds": 120, "bytes_per_second": 4800},
               {"after_seconds": 420, "bytes_per_second": 2400}]},
    {"satellite": "cirrus", "antenna": "dish", "start": "2027-01-08T11:10:00Z", "end": "2027-01-08T11:19:00Z",
     "rates": [{"after_seconds": 0, "bytes_per_second": 20000},
               {"after_seconds": 120, "bytes_per_second": 60000},
               {"after_seconds": 420, "bytes_per_second": 20000}]}
  ],
  "commands": [
    {"name": "aim camera", "satellite": "cirrus", "seconds": 90, "end": "2027-01-08T07:00:00Z"},
    {"name": "arm survey", "satellite": "borealis", "seconds": 60, "end": "2027-01-08T05:00:00Z"}
  ]
}
