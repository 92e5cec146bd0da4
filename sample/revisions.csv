item,revision,date,change
HAZ-1,1,2026-01-12,First release
HAZ-2,1,2026-01-12,First release
HAZ-3,1,2026-01-12,First release
HAZ-4,1,2026-01-12,First release
HAZ-4,2,2026-10-05,Now covers patients with a long QT interval
HAZ-5,1,2026-01-12,First release
HAZ-6,1,2026-01-12,First release
HAZ-7,1,2026-01-12,First release
HAZ-8,1,2026-01-12,First release
HAZ-9,1,2026-01-12,First release
HAZ-10,1,2026-01-12,First release
REQ-1,1,2026-02-09,First release
REQ-2,1,2026-02-09,First release
REQ-2,2,2026-04-20,Tolerance tightened from 15% to 10%
REQ-3,1,2026-02-09,First release
REQ-4,1,2026-02-09,First release
REQ-5,1,2026-02-09,First release
REQ-6,1,2026-02-09,First release
REQ-7,1,2026-02-09,First release
REQ-8,1,2026-02-09,First release
REQ-8,2,2026-09-14,"Measure under load, for the new cell chemistry"
REQ-9,1,2026-02-09,First release
REQ-10,1,2026-02-09,First release
REQ-11,1,2026-02-09,First release
REQ-12,1,2026-02-09,First release
REQ-13,1,2026-02-09,First release
REQ-13,2,2026-08-17,Alert threshold lowered from 3000 to 2000 ohms
REQ-13,3,2026-10-26,Measure each ring electrode separately
REQ-14,1,2026-02-09,First release
TST-1,1,2026-03-02,First release
TST-1,2,2026-05-04,Sweep extended down to 30 ppm
TST-2,1,2026-03-02,First release
TST-3,1,2026-03-02,First release
TST-4,1,2026-03-02,First release
TST-5,1,2026-03-02,First release
TST-6,1,2026-03-02,First release
TST-7,1,2026-03-02,First release
TST-8,1,2026-03-02,First release
TST-8,2,2026-11-02,Adds a brown-out during a settings write
TST-9,1,2026-03-02,First release
TST-10,1,2026-03-02,First release
TST-11,1,2026-03-02,First release
TST-12,1,2026-03-02,First release
