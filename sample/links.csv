from,from_revision,to,to_revision
HAZ-1,1,REQ-1,1
HAZ-1,1,REQ-2,2
HAZ-1,1,REQ-7,1
HAZ-2,1,REQ-1,1
HAZ-2,1,REQ-3,1
HAZ-3,1,REQ-4,1
HAZ-3,1,REQ-5,1
HAZ-4,1,REQ-6,1
HAZ-5,1,REQ-7,1
HAZ-5,1,REQ-8,2
HAZ-6,1,REQ-9,1
HAZ-7,1,REQ-10,1
HAZ-8,1,REQ-12,1
HAZ-8,1,REQ-7,1
HAZ-9,1,REQ-13,1
HAZ-9,1,REQ-14,1
REQ-1,1,TST-1,2
REQ-2,2,TST-2,1
REQ-3,1,TST-1,2
REQ-3,1,TST-3,1
REQ-4,1,TST-4,1
REQ-5,1,TST-4,1
REQ-6,1,TST-5,1
REQ-7,1,REQ-8,2
REQ-7,1,TST-6,1
REQ-8,1,TST-7,1
REQ-9,1,TST-8,2
REQ-10,1,REQ-11,1
REQ-10,1,TST-9,1
REQ-11,1,TST-10,1
REQ-12,1,TST-12,1
REQ-13,3,TST-11,1
