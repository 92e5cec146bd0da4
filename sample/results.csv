test,revision,date,outcome
TST-1,1,2026-03-16,pass
TST-1,2,2026-05-11,pass
TST-2,1,2026-04-27,fail
TST-2,1,2026-05-18,pass
TST-3,1,2026-03-23,pass
TST-4,1,2026-03-30,pass
TST-5,1,2026-04-06,pass
TST-6,1,2026-06-01,pass
TST-7,1,2026-04-13,pass
TST-8,1,2026-04-20,pass
TST-9,1,2026-07-06,pass
TST-10,1,2026-07-06,pass
TST-10,1,2026-11-16,fail
TST-11,1,2026-11-09,pass
TST-12,1,2026-07-20,fail
