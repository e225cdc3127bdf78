Contact plan for 2027-01-08 00:00:00 to 12:00:00 (all times are UTC)
Required commands booked: 2 of 2
Bytes that will be overwritten: 540,400

Antenna roof
  Time                             Satellite  Contact                     Bytes  Recorder after
  2027-01-08 02:00:00 to 02:06:53  aurora     download, partial pass  2,704,800             21%
  2027-01-08 02:07:38 to 02:12:00  borealis   download, partial pass  1,113,600             27%
  2027-01-08 02:12:00 to 02:13:00  borealis   command: arm survey
  2027-01-08 03:29:11 to 03:30:41  cirrus     command: aim camera
  2027-01-08 08:20:00 to 08:29:00  aurora     download, whole pass    3,168,000             22%
  2027-01-08 09:55:00 to 10:04:00  borealis   download, whole pass    2,010,800              0%

Antenna dish
  Time                             Satellite  Contact                      Bytes  Recorder after
  2027-01-08 03:30:41 to 03:36:01  cirrus     download, partial pass  16,000,000              0%
  2027-01-08 11:10:00 to 11:19:00  cirrus     download, whole pass    22,800,000              3%

Recorders
  Satellite        Size  Peak    Gathered    Received  Still stored     Lost
  aurora      4,000,000   99%   8,548,000   5,872,800     2,675,200        0
  borealis    2,000,000  100%   3,804,000   3,124,400       139,200  540,400
  cirrus     32,000,000   75%  40,000,000  38,800,000     1,200,000        0

Expected deliveries
  Arrives                          Satellite  Data                   Bytes  Gathered
  2027-01-08 02:00:00 to 02:06:32  aurora     (already stored)   2,500,000  before the plan
  2027-01-08 02:06:31 to 02:06:53  aurora     magnetometer         204,800  2027-01-08 00:00:00 to 00:24:23
  2027-01-08 02:07:38 to 02:12:00  borealis   (already stored)   1,113,600  before the plan
  2027-01-08 03:30:41 to 03:36:01  cirrus     glacier photo     16,000,000  2027-01-08 01:15:00
  2027-01-08 08:20:00 to 08:29:00  aurora     magnetometer       3,168,000  2027-01-08 00:24:22 to 06:41:32
  2027-01-08 09:55:00 to 10:04:00  borealis   housekeeping         570,800  2027-01-08 02:08:20 to 10:04:00
  2027-01-08 09:56:25 to 10:01:58  borealis   storm survey       1,440,000  2027-01-08 05:00:00 to 06:00:00
  2027-01-08 11:10:00 to 11:19:00  cirrus     delta photo       22,800,000  2027-01-08 07:40:00

Overwritten data
  Recorder overflows               Satellite  Data                Bytes  Gathered
  2027-01-08 05:49:44 to 07:46:40  borealis   (already stored)  386,400  before the plan
  2027-01-08 07:46:40 to 09:55:00  borealis   housekeeping      154,000  2027-01-08 00:00:00 to 02:08:20

Totals by data
  Satellite  Data                Gathered    Received  Still stored     Lost  All delivered by
  aurora     (already stored)   2,500,000   2,500,000             0        0  2027-01-08 02:06:32
  aurora     magnetometer       6,048,000   3,372,800     2,675,200        0  -
  borealis   (already stored)   1,500,000   1,113,600             0  386,400  -
  borealis   housekeeping         864,000     570,800       139,200  154,000  -
  borealis   storm survey       1,440,000   1,440,000             0        0  2027-01-08 10:01:58
  cirrus     glacier photo     16,000,000  16,000,000             0        0  2027-01-08 03:36:01
  cirrus     delta photo       24,000,000  22,800,000     1,200,000        0  -
